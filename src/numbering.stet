// A sheet's steps are spread over its commits and its remaining list, and each keeps its number.
import ./amendment { Amendment }
import ./partial { among, besides }
import ./sheet { Commit, max_steps }
import ./steps { Step }

pub spec fn all_steps(commits: [Commit], remaining: [Step]) -> [Step] {
  commits.flat_map(commit => commit.steps) + remaining
}

// Whether these have the numbers from 1 to their count, in any order.
pub spec fn is_numbered(steps: [Step]) -> Bool {
  steps.size <= max_steps
    and steps.all(step => 1 <= step.number <= steps.size)
    and steps.all_distinct(step => step.number)
}

// Whether these have the numbers that come next after `highest`, in order.
pub spec fn are_numbered_after(highest: Int, steps: [Step]) -> Bool {
  highest + steps.size <= max_steps and every i, step in steps { step.number == highest + i + 1 }
}

// This runs on each sheet that's read from disk, so it doesn't compare every two steps.
pub fn has_each_step_once(commits: [Commit], remaining: [Step], waiting: Amendment?) -> Bool {
  claim never panics
  claim terminates
  spec all = all_steps(commits, remaining)
  claim result
    == (is_numbered(all)
      and if waiting is some(amendment) { are_numbered_after(all.size, amendment.add) })

  var steps = List<Step>()
  for i, commit in commits {
    invariant steps == commits[..i].flat_map(each => each.steps) and steps.size <= max_steps

    if commit.steps.size > max_steps - steps.size { return false }
    steps.extend(commit.steps)
  }

  if remaining.size > max_steps - steps.size { return false }
  steps.extend(remaining)
  var seen = List.filled(steps.size, false)
  for i, step in steps {
    // No number has come twice so far.
    invariant seen.size == steps.size and steps[..i].all_distinct(earlier => earlier.number)
    invariant steps[..i].all(
      earlier => 1 <= earlier.number <= steps.size and seen[earlier.number - 1]
    )

    if not (1 <= step.number <= steps.size) or seen[step.number - 1] { return false }
    seen[step.number - 1] = true
  }

  next = waiting else return true
  next.add.size <= max_steps - steps.size
    and every i, step in next.add { step.number == steps.size + i + 1 }
}

pub proof fn has_every_number(commits: [Commit], remaining: [Step]) {
  require is_numbered(all_steps(commits, remaining))

  spec steps = all_steps(commits, remaining)
  claim steps.size == remaining.size + commits.sum(commit => commit.steps.size)
  claim every number in 1..steps.size + 1 {
    any step in steps { step.number == number }
  }

  counts_committed(commits)
  pigeonhole_in_range(steps, step => step.number, 1, steps.size + 1)
}

pub proof fn a_report_moves_steps(
  commits: [Commit],
  remaining: [Step],
  numbers: Set<Int>,
  new: Commit,
) {
  require new.steps == among(remaining, numbers)

  spec before = all_steps(commits, remaining)
  spec after = all_steps(
    if new.steps.size == 0 { commits } else { commits + [new] },
    besides(remaining, numbers),
  )
  claim is_permutation(after, before)
  claim if is_numbered(before) { is_numbered(after) }
}

proof fn counts_committed(commits: [Commit]) {
  claim commits.flat_map(commit => commit.steps).size == commits.sum(commit => commit.steps.size)
}
