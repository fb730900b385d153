// A cutover sheet: the steps that a technician plans, and what has become of them.
import server/store
import ./network { Network }
import ./steps { Step, check_steps, is_safe }

pub const max_steps = 20_000

pub type Title = Text
  where not it.is_blank() and it.char_count() <= 200, "must be 1 to 200 characters"

// Who did something, and when.
pub data Stamp { member_id: Text, name: Text, at: Moment }

// A sheet is suspended if it was approved, but its remaining steps no longer pass their check.
pub type Status = proposed | approved | suspended

// Why something can't be done with a sheet.
pub type Objection = already_approved | own_sheet | check_failed

pub type Sheet {
  pub readonly title: Title,
  pub readonly uploaded: Stamp,
  pub readonly approved: Stamp? = none,
  pub readonly remaining: List<Step>,
}
  claim @approved?.member_id != @uploaded.member_id

pub Sheet is store.Row, Equal

pub fn Sheet.new(title: Title, uploaded: Stamp, steps: [Step]) -> Sheet {
  Sheet { title, uploaded, remaining: copy steps }
}

pub fn Sheet.is_under_way(self) -> Bool { @approved is not none }

// This is worked out afresh each time, so that a new fault can't leave an approval standing.
pub fn Sheet.status(self, network: Network) -> Status {
  claim if result == :approved { @approved is not none and is_safe(network, @remaining) }

  if @approved is none { return :proposed }
  if check_steps(network, @remaining).passes { :approved } else { :suspended }
}

pub fn Sheet.approve(edit self, network: Network, by: Stamp) {
  claim if succeeds { @approved == by and is_safe(network, @remaining) }
  claim @remaining == old @remaining

  if @approved is not none { fail Objection.already_approved }
  if by.member_id == @uploaded.member_id { fail Objection.own_sheet }
  if not check_steps(network, @remaining).passes { fail Objection.check_failed }
  @approved = by
}
