// The status, code and message for each thing that a sheet or an amendment refuses.
import error
import ./sheet { Objection, max_steps }

pub fn for_objection(objection: Objection) -> error.Error {
  match objection {
    :already_approved => error.conflict("the sheet has already been approved", "already_approved")
    :own_sheet => error.forbidden("a sheet can't be approved by its author", "own_sheet")
    :check_failed => error.conflict("the sheet doesn't pass its check", "check_failed")
    :not_approved => error.conflict("the sheet hasn't been approved", "not_approved")
    :canceled => error.conflict("the sheet has been canceled", "canceled")
    :finished => error.conflict("the sheet is finished", "finished")
    :no_such_step(number) => error.bad_request("the sheet has no step {number}", "no_such_step")
    :step_dropped(number) => error.conflict("step {number} has been dropped", "step_dropped")
    :out_of_order(conflict) => {
      error.conflict("step {conflict.step} can't be done yet: {conflict.reason}", "out_of_order")
    }
    :amendment_waiting => error.conflict("an amendment is already waiting", "amendment_waiting")
    :too_many_steps => error.conflict("a step's number can't pass {max_steps}", "too_many_steps")
    :no_such_amendment => error.not_found()
    :amendment_approved =>
      error.conflict("the amendment has already been approved", "already_approved")
    :own_amendment =>
      error.forbidden("an amendment can't be approved by its author", "own_amendment")
    :amendment_check_failed =>
      error.conflict("the amendment doesn't pass its check", "check_failed")
  }
}
