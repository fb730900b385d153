// The status, code and message for each thing that a network, a sheet or an amendment refuses.
import error
import ./network { BadJoin, Refusal, max_pairs, max_subscribers }
import ./sheet { Objection, max_steps }

// ## Networks

// For an edit to a settlement that's on record. If something isn't there, it was the request's path
// that named it.
pub fn for_edit(refusal: Refusal) -> error.Error {
  is_missing = refusal is :no_such_cable | :no_such_subscriber | :no_such_pair
  with_status(if is_missing { 404 } else { 409 }, refusal)
}

// For an item in a new settlement's records, where `field` says which.
pub fn for_item(refusal: Refusal, field: Str) -> error.Error {
  error.with_field(with_status(409, refusal), field)
}

// The same, for one of its joins.
pub fn for_join(why: BadJoin, field: Str) -> error.Error {
  reason: error.Sentence = match why {
    :no_such_end => "one of those wires doesn't end in that cabinet"
    :same_end => "a wire can't be joined to itself"
    :end_in_use => "one of those ends is already joined"
  }

  error.with_field(error.conflict(reason, code: "{why}"), field)
}

fn with_status(status: u16, refusal: Refusal) -> error.Error {
  match refusal {
    :name_taken => error.new(status, "that name is in use", "name_taken")
    :port_taken => error.new(status, "that port belongs to another subscriber", "port_taken")
    :joined_elsewhere =>
      error.new(status, "that house is still joined in another cabinet", "joined_elsewhere")
    :same_cabinet =>
      error.new(status, "a cable has to run between two different cabinets", "same_cabinet")
    :too_many_pairs =>
      error.new(status, "a settlement's cables can hold {max_pairs} pairs in all", "too_many_pairs")
    :too_many_subscribers => error.new(
      status,
      "a settlement can have {max_subscribers} subscribers",
      "too_many_subscribers",
    )
    :no_such_cable => error.new(status, "there's no such cable", "no_such_cable")
    :no_such_subscriber => error.new(status, "there's no such subscriber", "no_such_subscriber")
    :no_such_pair => error.new(status, "there's no such pair", "no_such_pair")
    // A cabinet's name is safe to log and to send, since its type allows so few characters.
    :cable_in_use(number, cabinet) =>
      error.new(status, error.any_text("pair {number} is joined at {cabinet}"), "cable_in_use")
  }
}

// ## Sheets and amendments

pub fn for_objection(objection: Objection) -> error.Error {
  match objection {
    :already_approved => error.conflict("the sheet has already been approved", "already_approved")
    :own_sheet => error.forbidden("a sheet can't be approved by its author", "own_sheet")
    :check_failed => error.conflict("the sheet doesn't pass its check", "check_failed")
    :not_approved => error.conflict("the sheet hasn't been approved", "not_approved")
    :canceled => error.conflict("the sheet has been canceled", "canceled")
    :finished => error.conflict("the sheet is finished", "finished")
    :no_such_step(number) => error.bad_request("the sheet has no step {number}", "no_such_step")
    :step_dropped(number) => error.conflict("step {number} has been dropped", "step_dropped")
    :out_of_order(conflict) => {
      error.conflict("step {conflict.step} can't be done yet: {conflict.reason}", "out_of_order")
    }
    :amendment_waiting => error.conflict("an amendment is already waiting", "amendment_waiting")
    :too_many_steps => error.conflict("a step's number can't pass {max_steps}", "too_many_steps")
    :no_such_amendment => error.not_found()
    :amendment_approved =>
      error.conflict("the amendment has already been approved", "already_approved")
    :own_amendment =>
      error.forbidden("an amendment can't be approved by its author", "own_amendment")
    :amendment_check_failed =>
      error.conflict("the amendment doesn't pass its check", "check_failed")
  }
}
