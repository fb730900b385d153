// A cutover sheet: the steps that a technician plans, and what has become of them.
import server/store
import ./amendment { Amendment, ApprovedAmendment }
import ./names { Name }
import ./network { Network }
import ./numbering {
  a_report_moves_steps, added_by, all_steps, an_amendment_moves_steps, dropped_by,
  has_each_step_once, has_every_number,
}
import ./partial { a_report_keeps_the_plan, among, besides }
import ./steps { Conflict, Step, can_be_done, carry_out, check_steps, is_outcome, is_safe }
import ./wiring { Wire }

pub const max_steps = 20_000

pub type Title = Text
  where not it.is_blank() and it.char_count() <= 200, "must be 1 to 200 characters"

// Who did something, and when.
pub data Stamp { member_id: Text, name: Text, at: Moment }

// The steps that one report said were done.
pub data Commit { reported: Stamp, steps: List<Step> }

// A sheet is suspended if it was approved, but its remaining steps no longer pass their check.
pub type Status = proposed | approved | suspended | finished | canceled

// Why something can't be done with a sheet.
pub type Objection =
  | already_approved
  | own_sheet
  | check_failed
  | not_approved
  | canceled
  | finished
  | no_such_step(Int)
  | step_dropped(Int)
  | out_of_order(Conflict)
  | amendment_waiting
  | too_many_steps
  | no_such_amendment
  | amendment_approved
  | own_amendment
  | amendment_check_failed

pub type Sheet {
  pub readonly title: Title,
  pub readonly uploaded: Stamp,
  pub readonly approved: Stamp? = none,
  pub readonly canceled: Stamp? = none,
  pub readonly commits: List<Commit> = [],
  // The store copies a sheet to check the rules, and at its own limit on memory (see room.stet) it
  // has no room to copy the steps. They're frozen so that it can still remove a draft.
  pub readonly remaining: Frozen<List<Step>>,
  pub readonly amendments: List<ApprovedAmendment> = [],
  pub readonly waiting: Amendment? = none,
}
  claim (@commits.is_empty() and @amendments.is_empty()) or @approved is not none
  claim @approved?.member_id != @uploaded.member_id
  claim @waiting is none or (@approved is not none and @canceled is none and @remaining.size > 0)

  // Each step is in one commit, dropped by one amendment or remaining, and they're numbered from 1
  // with no gaps. The steps that are waiting to be added have the next numbers.
  claim has_each_step_once(@commits, @amendments, @remaining, @waiting)

  // Commits and approved amendments are only added to. No step is ever lost or changed, and only
  // such an amendment adds one.
  claim every method {
    (old @commits).is_prefix_of(@commits)
      and (old @amendments).is_prefix_of(@amendments)
      and is_permutation(
        all_steps(@commits, @amendments, @remaining),
        all_steps(old @commits, old @amendments, old @remaining)
          + added_by(@amendments[(old @amendments).size..]),
      )
  }

pub Sheet is store.Row, Equal

pub fn Sheet.new(title: Title, uploaded: Stamp, steps: [Step]) -> Sheet {
  require steps.size <= max_steps, every i, step in steps { step.number == i + 1 }
  claim result.remaining == steps and result.commits.is_empty()

  Sheet { title, uploaded, remaining: Frozen.of(copy steps) }
}

// A sheet that's canceled before its approval is still a draft.
pub fn Sheet.is_draft(self) -> Bool { @approved is none }

pub fn Sheet.is_under_way(self) -> Bool {
  @approved is not none and @canceled is none and not @remaining.is_empty()
}

pub fn Sheet.has_yet_to_join_house(self, subscriber: Name) -> Bool {
  @has_yet_to_join(wire => wire is :house(name) and name == subscriber)
}

pub fn Sheet.has_yet_to_join_cable(self, cable: Name) -> Bool {
  @has_yet_to_join(wire => wire.is_in(cable))
}

inline fn Sheet.has_yet_to_join(self, matches: pure fn(Wire) -> Bool) -> Bool {
  @remaining.any(step => step.action == :join and (matches(step.a) or matches(step.b)))
}

// This is worked out afresh each time, so that a new fault can't leave an approval standing.
pub fn Sheet.status(self, network: Network) -> Status {
  claim (result == :approved) == (@is_under_way() and is_safe(network, @remaining))
  claim match result {
    :proposed => @approved is none and @canceled is none
    :approved | :suspended => @approved is not none and @canceled is none and @remaining.size > 0
    :finished => @approved is not none and @canceled is none and @remaining.size == 0
    :canceled => @canceled is not none
  }

  if @canceled is not none { return :canceled }
  if @approved is none { return :proposed }
  if @remaining.is_empty() { return :finished }
  if check_steps(network, @remaining).passes { :approved } else { :suspended }
}

pub fn Sheet.approve(edit self, network: Network, by: Stamp) {
  claim succeeds
    == ((old @approved) is none
      and @canceled is none
      and by.member_id != @uploaded.member_id
      and is_safe(network, @remaining))
  claim @approved == if succeeds { by } else { old @approved }
  claim identical(self, Sheet { ..old self, approved: @approved })

  if @canceled is not none { fail Objection.canceled }
  if @approved is not none { fail Objection.already_approved }
  if by.member_id == @uploaded.member_id { fail Objection.own_sheet }
  if not check_steps(network, @remaining).passes { fail Objection.check_failed }
  @approved = by
}

// This is also the highest number.
pub fn Sheet.step_count(self) -> Int {
  claim result == all_steps(@commits, @amendments, @remaining).size

  proof has_every_number(@commits, @amendments, @remaining)
  @remaining.size
    + @commits.sum(commit => commit.steps.size)
    + @amendments.sum(each => each.dropped.size)
}

fn Sheet.dropped(self) -> List<Step> { @amendments.flat_map(each => copy each.dropped.value) }

// Its steps that have these numbers, in order.
pub fn Sheet.steps_numbered(self, numbers: Set<Int>) -> List<Step> {
  steps = @commits.flat_map(commit => commit.steps) + @dropped() + @remaining
  steps.filter(step => numbers.has(step.number)).sorted_by(step => step.number)
}

// Whether each of these is the number of one of its steps, whatever has become of it.
pub spec fn Sheet.has_steps(self, numbers: Set<Int>) -> Bool {
  every number in numbers {
    any step in all_steps(@commits, @amendments, @remaining) { step.number == number }
  }
}

pub spec fn Sheet.has_dropped_any(self, numbers: Set<Int>) -> Bool {
  any step in dropped_by(@amendments) { numbers.has(step.number) }
}

fn Sheet.check_has_steps(self, numbers: Set<Int>) {
  claim succeeds == @has_steps(numbers)

  step_count = @step_count()
  proof has_every_number(@commits, @amendments, @remaining)
  for number in numbers {
    if not (1 <= number <= step_count) { fail Objection.no_such_step(number) }
  }
}

// Records the steps with these numbers as done. It doesn't matter whom they cut off, since the work
// has already happened, and nor does a cancellation. A step that's already recorded is ignored, so
// a report can be sent again.
pub fn Sheet.commit(edit self, edit network: Network, numbers: Set<Int>, reported: Stamp) {
  claim if fails {
    identical(self, old self) and identical(network, old network)
  }

  spec finished = among(old @remaining, numbers)
  claim succeeds
    == ((old @approved) is not none
      and (old self).has_steps(numbers)
      and not (old self).has_dropped_any(numbers)
      and can_be_done(old network, finished))
  claim @approved == old @approved and @canceled == old @canceled and @amendments == old @amendments
  claim @waiting == if @remaining.is_empty() { none } else { old @waiting }
  claim if succeeds {
    is_outcome(old network, finished, network)
      and @remaining == besides(old @remaining, numbers)
      and @commits
        == if finished.size == 0 {
          old @commits
        } else {
          old @commits + [Commit { reported, steps: finished }]
        }
  }

  // The same again, as the rules on saved data put it.
  claim if @commits == old @commits {
    identical(network, old network) and identical(self, old self)
  } else {
    @commits.size == (old @commits).size + 1
      and @commits.last() is some(new)
      and is_outcome(old network, new.steps, network)
      and Set.of(new.steps + @remaining) == Set.of(old @remaining)
  }

  // No report leaves steps that can't be done, or spoils a plan that was safe.
  claim if can_be_done(old network, old @remaining) { can_be_done(network, @remaining) }
  claim if is_safe(old network, old @remaining) { is_safe(network, @remaining) }

  if @is_draft() {
    fail if @canceled is none { Objection.not_approved } else { Objection.canceled }
  }

  @check_has_steps(numbers)
  if @dropped().map(step => step.number).filter(number => numbers.has(number)).min()
      is some(lowest) {
    fail Objection.step_dropped(lowest)
  }

  done = @remaining.filter(step => numbers.has(step.number))
  if done.is_empty() { return }
  var rewired = copy network
  if carry_out(edit rewired, done).first() is some(conflict) {
    fail Objection.out_of_order(conflict)
  }

  proof a_report_keeps_the_plan(network, @remaining, numbers, rewired)
  proof a_report_moves_steps(@commits, @amendments, @remaining, numbers, Commit {
    reported,
    steps: done,
  })

  network = rewired
  @remaining = Frozen.of(@remaining.filter(step => not numbers.has(step.number)))
  @commits.push(Commit { reported, steps: done })
  if @remaining.is_empty() { @waiting = none }
}

// Turns a sheet down, or gives up on the rest of it. What's been committed stays as it is.
pub fn Sheet.cancel(edit self, by: Stamp) {
  claim succeeds == ((old @canceled) is none and not @remaining.is_empty())
  claim @canceled == if succeeds { by } else { old @canceled }
  claim @waiting == if succeeds { none } else { old @waiting }
  claim identical(self, Sheet { ..old self, canceled: @canceled, waiting: @waiting })

  if @canceled is not none { fail Objection.canceled }
  if @remaining.is_empty() { fail Objection.finished }
  @canceled = by
  @waiting = none
}

// ## Amendments

pub fn Sheet.propose(
  edit self,
  id: Str,
  reason: Title,
  proposed: Stamp,
  drop: Set<Int>,
  add: [Step],
) {
  proved require every i, step in add { step.number == @step_count() + i + 1 }
  claim succeeds
    == ((old self).is_under_way()
      and (old @waiting) is none
      and @has_steps(drop)
      and @step_count() + add.size <= max_steps)
  claim if fails { @waiting == old @waiting }
  claim if succeeds {
    @waiting is some(new)
      and (new.id, new.reason, new.proposed) == (id, reason, proposed)
      and new.add == add
      and every number: Int { new.drop.has(number) == drop.has(number) }
  }

  claim identical(self, Sheet { ..old self, waiting: @waiting })

  if @canceled is not none { fail Objection.canceled }
  if @is_draft() { fail Objection.not_approved }
  if @remaining.is_empty() { fail Objection.finished }
  if @waiting is not none { fail Objection.amendment_waiting }
  @check_has_steps(drop)
  if add.size > max_steps - @step_count() { fail Objection.too_many_steps }
  @waiting = Amendment {
    id,
    reason,
    proposed,
    drop: drop.keys().sorted(),
    add: Frozen.of(copy add),
  }
}

// It may be waiting or approved.
pub fn Sheet.find_amendment(self, id: Str) -> Amendment? {
  if @waiting?.id == id { return @waiting }
  @amendments.first_where(each => each.amendment.id == id)?.amendment
}

fn Sheet.waiting_amendment(self, id: Str) -> Amendment {
  claim succeeds == (@waiting?.id == id)
  claim if succeeds { @waiting == result }

  if @waiting is some(amendment) and amendment.id == id { return amendment }
  if @amendments.any(each => each.amendment.id == id) { fail Objection.amendment_approved }
  fail Objection.no_such_amendment
}

pub fn Sheet.withdraw(edit self, id: Str) {
  claim succeeds == ((old @waiting)?.id == id)
  claim @waiting == if succeeds { none } else { old @waiting }
  claim identical(self, Sheet { ..old self, waiting: @waiting })

  _ = @waiting_amendment(id)
  @waiting = none
}

pub fn Sheet.approve_amendment(edit self, network: Network, id: Str, by: Stamp) {
  claim succeeds
    == ((old @waiting) is some(amendment)
      and amendment.id == id
      and amendment.proposed.member_id != by.member_id
      and amendment.suits(network, old @remaining))
  claim if fails { identical(self, old self) }
  claim if succeeds {
    is_amended(old self, self)
      and @amendments.last()?.approved == by
      and is_safe(network, @remaining)
  }

  claim identical(self, Sheet {
    ..old self,
    remaining: @remaining,
    amendments: @amendments,
    waiting: @waiting,
  })

  amendment = @waiting_amendment(id)
  if by.member_id == amendment.proposed.member_id { fail Objection.own_amendment }
  if not amendment.check(network, @remaining).passes { fail Objection.amendment_check_failed }

  numbers = Set.of(amendment.drop)
  dropped = Frozen.of(@remaining.filter(step => numbers.has(step.number)))
  approved = ApprovedAmendment { amendment, approved: by, dropped }
  proof an_amendment_moves_steps(@commits, @amendments, @remaining, numbers, approved)
  @remaining = Frozen.of(amendment.applied_to(@remaining))
  @amendments.push(approved)
  @waiting = none
}

// Whether the amendment that waited on `was` has taken effect in `now`.
pub spec fn is_amended(was: Sheet, now: Sheet) -> Bool {
  amendment = was.waiting else return false
  new = now.amendments.last() else return false
  now.waiting is none
    and now.amendments == was.amendments + [new]
    and new.amendment == amendment
    and new.dropped == among(was.remaining, Set.of(amendment.drop))
    and now.remaining == besides(was.remaining, Set.of(amendment.drop)) + amendment.add
}
