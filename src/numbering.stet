// A sheet's steps are spread over its commits, the amendments that dropped them and its remaining
// list, and each keeps its number.
import ./amendment { Amendment, ApprovedAmendment }
import ./partial { among, besides }
import ./sheet { Commit, max_steps }
import ./steps { Step }

pub spec fn dropped_by(amendments: [ApprovedAmendment]) -> [Step] {
  amendments.flat_map(each => each.dropped.value)
}

pub spec fn added_by(amendments: [ApprovedAmendment]) -> [Step] {
  amendments.flat_map(each => each.amendment.add.value)
}

pub spec fn all_steps(
  commits: [Commit],
  amendments: [ApprovedAmendment],
  remaining: [Step],
) -> [Step] {
  commits.flat_map(commit => commit.steps) + dropped_by(amendments) + remaining
}

// Whether these have the numbers from 1 to their count, in any order.
pub spec fn is_numbered(steps: [Step]) -> Bool {
  steps.size <= max_steps
    and steps.all(step => 1 <= step.number <= steps.size)
    and steps.all_distinct(step => step.number)
}

// Whether these have the numbers that come next after `highest`, in order.
pub spec fn are_numbered_after(highest: Int, steps: [Step]) -> Bool {
  highest + steps.size <= max_steps and every i, step in steps { step.number == highest + i + 1 }
}

// This runs on each sheet that's read from disk, so it doesn't compare every two steps.
pub fn has_each_step_once(
  commits: [Commit],
  amendments: [ApprovedAmendment],
  remaining: [Step],
  waiting: Amendment?,
) -> Bool {
  claim never panics
  claim terminates
  spec all = all_steps(commits, amendments, remaining)
  claim result
    == (is_numbered(all)
      and if waiting is some(amendment) { are_numbered_after(all.size, amendment.add) })

  var steps = List<Step>()
  for i, commit in commits {
    invariant steps == commits[..i].flat_map(each => each.steps) and steps.size <= max_steps

    if commit.steps.size > max_steps - steps.size { return false }
    steps.extend(commit.steps)
  }

  spec committed = steps
  for i, each in amendments {
    invariant steps == committed + dropped_by(amendments[..i]) and steps.size <= max_steps

    if each.dropped.size > max_steps - steps.size { return false }
    steps.extend(each.dropped)
  }

  if remaining.size > max_steps - steps.size { return false }
  steps.extend(remaining)
  var seen = List.filled(steps.size, false)
  for i, step in steps {
    // No number has come twice so far.
    invariant seen.size == steps.size and steps[..i].all_distinct(earlier => earlier.number)
    invariant steps[..i].all(
      earlier => 1 <= earlier.number <= steps.size and seen[earlier.number - 1]
    )
    invariant every at, is_seen in seen {
      not is_seen or steps[..i].any(earlier => earlier.number == at + 1)
    }

    if not (1 <= step.number <= steps.size) or seen[step.number - 1] { return false }
    seen[step.number - 1] = true
  }

  next = waiting else return true
  come_next(steps.size, next.add)
}

fn come_next(highest: Size, steps: [Step]) -> Bool {
  claim result == are_numbered_after(highest, steps)

  if steps.size > max_steps - highest { return false }
  for i, step in steps {
    if step.number != highest + i + 1 { return false }
  }

  true
}

pub proof fn has_every_number(
  commits: [Commit],
  amendments: [ApprovedAmendment],
  remaining: [Step],
) {
  require is_numbered(all_steps(commits, amendments, remaining))

  spec steps = all_steps(commits, amendments, remaining)
  claim steps.size
    == remaining.size
      + commits.sum(commit => commit.steps.size)
      + amendments.sum(each => each.dropped.size)
  claim every number in 1..steps.size + 1 {
    any step in steps { step.number == number }
  }

  counts_committed(commits)
  counts_dropped(amendments)
  pigeonhole_in_range(steps, step => step.number, 1, steps.size + 1)
}

pub proof fn a_report_moves_steps(
  commits: [Commit],
  amendments: [ApprovedAmendment],
  remaining: [Step],
  numbers: Set<Int>,
  new: Commit,
) {
  require new.steps == among(remaining, numbers)

  spec before = all_steps(commits, amendments, remaining)
  spec after = all_steps(
    if new.steps.size == 0 { commits } else { commits + [new] },
    amendments,
    besides(remaining, numbers),
  )
  claim is_permutation(after, before)
  claim if is_numbered(before) { is_numbered(after) }
}

pub proof fn an_amendment_moves_steps(
  commits: [Commit],
  amendments: [ApprovedAmendment],
  remaining: [Step],
  numbers: Set<Int>,
  new: ApprovedAmendment,
) {
  require new.dropped == among(remaining, numbers)

  spec add = new.amendment.add.value
  spec before = all_steps(commits, amendments, remaining)
  spec after = all_steps(commits, amendments + [new], besides(remaining, numbers) + add)
  claim is_permutation(after, before + add)
  claim if is_numbered(before) and are_numbered_after(before.size, add) { is_numbered(after) }
}

proof fn counts_committed(commits: [Commit]) {
  claim commits.flat_map(commit => commit.steps).size == commits.sum(commit => commit.steps.size)
}

proof fn counts_dropped(amendments: [ApprovedAmendment]) {
  claim dropped_by(amendments).size == amendments.sum(each => each.dropped.size)
}
