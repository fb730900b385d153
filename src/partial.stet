// Proofs about a sheet that's done a part at a time. Nothing here runs.
import ./lines { has_service }
import ./network { Network }
import ./steps {
  Step, can_be_done, can_take_join, clash, fits, has_no_clash, has_step, is_outcome, is_safe,
}
import ./wiring { End }

pub spec fn among(steps: [Step], numbers: Set<Int>) -> [Step] {
  steps.filter(step => numbers.has(step.number))
}

pub spec fn besides(steps: [Step], numbers: Set<Int>) -> [Step] {
  steps.filter(step => not numbers.has(step.number))
}

pub spec fn waits_for(join: Step, cut: Step) -> Bool {
  join.action == :join and cut.action == :disconnect and cut.shares_an_end(join)
}

// Whether each join with one of these numbers comes with the disconnections that free its ends.
pub spec fn is_in_order(steps: [Step], numbers: Set<Int>) -> Bool {
  every join in steps {
    every cut in steps {
      if waits_for(join, cut) and numbers.has(join.number) { numbers.has(cut.number) }
    }
  }
}

// The technician may choose any of a sheet's steps, so long as he frees an end before he joins it.
pub proof fn any_part_in_order_can_be_done(network: Network, steps: [Step], numbers: Set<Int>) {
  require can_be_done(network, steps)
  claim can_be_done(network, among(steps, numbers)) == is_in_order(steps, numbers)

  done = among(steps, numbers)
  parts_have_no_clash(steps, numbers)
  prove every step in steps {
    if is_in_order(steps, numbers) and numbers.has(step.number) { fits(network, done, step) }
  } by {
    stays_ready(network, steps, numbers, step, step.splice().end_a())
    stays_ready(network, steps, numbers, step, step.splice().end_b())
  }

  prove every join in steps {
    every cut in steps {
      if can_be_done(network, done) and waits_for(join, cut) and numbers.has(join.number) {
        numbers.has(cut.number)
      }
    }
  } by {
    prove done.has(join) and fits(network, done, join) and fits(network, steps, cut)
    end = if cut.touches(join.splice().end_a()) {
      join.splice().end_a()
    } else {
      join.splice().end_b()
    }

    prove network.wiring.mates.has(end) and can_take_join(network, done, end)
    prove every other in done {
      if other.action == :disconnect and other.touches(end) { other == cut }
    } by {
      one_step_at_an_end(steps, other, cut, end)
    }
  }
}

// No choice of steps leaves him with others that he can't do.
pub proof fn the_rest_can_be_done(
  before: Network,
  steps: [Step],
  numbers: Set<Int>,
  after: Network,
) {
  require can_be_done(before, steps), is_in_order(steps, numbers)
  require is_outcome(before, among(steps, numbers), after)
  claim can_be_done(after, besides(steps, numbers))

  rest = besides(steps, numbers)
  prove every step in rest { fits(after, rest, step) } by {
    (a, b) = (step.splice().end_a(), step.splice().end_b())
    if step.action == :join {
      is_left_ready(before, steps, numbers, after, step, a)
      is_left_ready(before, steps, numbers, after, step, b)
    } else {
      prove not has_step(among(steps, numbers), :disconnect, a, b)
    }
  }
}

// And the rest leads to the same wiring as doing them all at once would.
pub proof fn the_rest_ends_as_planned(
  before: Network,
  steps: [Step],
  numbers: Set<Int>,
  after: Network,
  last: Network,
) {
  require is_in_order(steps, numbers), is_outcome(before, among(steps, numbers), after)
  claim is_outcome(after, besides(steps, numbers), last) == is_outcome(before, steps, last)
}

pub proof fn the_rest_is_safe(before: Network, steps: [Step], numbers: Set<Int>, after: Network) {
  require is_safe(before, steps), is_in_order(steps, numbers)
  require is_outcome(before, among(steps, numbers), after)
  claim is_safe(after, besides(steps, numbers))

  the_rest_can_be_done(before, steps, numbers, after)
  prove every last: Network {
    is_outcome(after, besides(steps, numbers), last) == is_outcome(before, steps, last)
  } by {
    the_rest_ends_as_planned(before, steps, numbers, after, last)
  }
}

// What a commit needs of the lemmas above.
pub proof fn a_report_keeps_the_plan(
  before: Network,
  steps: [Step],
  numbers: Set<Int>,
  after: Network,
) {
  require can_be_done(before, among(steps, numbers)),
    is_outcome(before, among(steps, numbers), after)
  claim if can_be_done(before, steps) { can_be_done(after, besides(steps, numbers)) }
  claim if is_safe(before, steps) { is_safe(after, besides(steps, numbers)) }

  if can_be_done(before, steps) {
    any_part_in_order_can_be_done(before, steps, numbers)
    the_rest_can_be_done(before, steps, numbers, after)
    if is_safe(before, steps) { the_rest_is_safe(before, steps, numbers, after) }
  }
}

pub proof fn nobody_is_out_at_the_end(network: Network, steps: [Step]) {
  require is_safe(network, steps), steps.size == 0
  claim every name, subscriber in network.subscribers { has_service(network, name, subscriber) }
}

// ## Steps of those proofs

proof fn stays_ready(network: Network, steps: [Step], numbers: Set<Int>, join: Step, end: End) {
  require is_in_order(steps, numbers), steps.has(join), numbers.has(join.number), join.touches(end)
  claim if join.action == :join and can_take_join(network, steps, end) {
    can_take_join(network, among(steps, numbers), end)
  }
}

proof fn is_left_ready(
  before: Network,
  steps: [Step],
  numbers: Set<Int>,
  after: Network,
  join: Step,
  end: End,
) {
  require has_no_clash(steps), is_outcome(before, among(steps, numbers), after)
  require every step in steps {
    if step.action == :disconnect { fits(before, steps, step) }
  }

  require steps.has(join), not numbers.has(join.number), join.action == :join, join.touches(end)
  require can_take_join(before, steps, end)
  claim can_take_join(after, besides(steps, numbers), end)

  is_left_alone(steps, numbers, join, end)
  if after.wiring.mates.get(end) is some(mate) {
    prove not has_step(among(steps, numbers), :join, end, mate)
    prove before.wiring.mates.get(end) == mate
    prove every cut in steps {
      if cut.action == :disconnect and cut.touches(end) { besides(steps, numbers).has(cut) }
    } by {
      prove cut.splice().links(end, mate)
      prove not numbers.has(cut.number)
    }
  }
}

proof fn is_left_alone(steps: [Step], numbers: Set<Int>, left: Step, end: End) {
  require has_no_clash(steps), steps.has(left), not numbers.has(left.number), left.touches(end)
  claim every done in among(steps, numbers) { done.action != left.action or not done.touches(end) }
}

proof fn one_step_at_an_end(steps: [Step], one: Step, other: Step, end: End) {
  require has_no_clash(steps), steps.has(one), steps.has(other)
  require one.action == other.action, one.touches(end), other.touches(end)
  claim one == other
}

proof fn parts_have_no_clash(steps: [Step], numbers: Set<Int>) {
  require has_no_clash(steps)
  claim has_no_clash(among(steps, numbers)) and has_no_clash(besides(steps, numbers))

  if steps.size > 0 { parts_have_no_clash(steps[..steps.size - 1], numbers) }
}
