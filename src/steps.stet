// Carries out disconnections and joins, and checks where they would leave each subscriber.
import json { Json }
import ./lines { Line, has_service, is_outage_list, outages }
import ./names { Name }
import ./network { BadJoin, Network }
import ./wiring { End, Join, Wire }

pub type Action = disconnect | join

// `number` is the step's place on its sheet, counting from 1.
pub data Step { number: Int, action: Action, at: Name, a: Wire, b: Wire }
pub Step is Json

pub fn Step.splice(self) -> Join { Join { at: @at, a: @a, b: @b } }

// A step that can't be done, and why.
pub data Conflict { step: Int, reason: ConflictReason }
pub Conflict is Json

// Only an amendment's check gives `not_remaining`, for a step that it can't drop.
pub type ConflictReason = no_such_end | same_end | end_in_use | not_joined | not_remaining

table conflict_reason(why: BadJoin) -> ConflictReason {
  :no_such_end => :no_such_end
  :same_end    => :same_end
  :end_in_use  => :end_in_use
}

pub spec fn has_step(steps: [Step], action: Action, one: End, other: End) -> Bool {
  any step in steps { step.action == action and step.splice().links(one, other) }
}

// Whether `after` is `before` with just these steps done: it has the joins that they make, and
// the old ones that they don't disconnect.
pub spec fn is_outcome(before: Network, steps: [Step], after: Network) -> Bool {
  after.differs_only_in_wiring(before) and every one: End {
    every other: End {
      (after.wiring.mates.get(one) == other)
        == (has_step(steps, :join, one, other)
          or (before.wiring.mates.get(one) == other
            and not has_step(steps, :disconnect, one, other)))
    }
  }
}

pub spec fn Step.touches(self, end: End) -> Bool {
  end.at == @at and (end.wire == @a or end.wire == @b)
}

pub spec fn Step.shares_an_end(self, other: Step) -> Bool {
  @touches(other.splice().end_a()) or @touches(other.splice().end_b())
}

// Whether this wire is on record, and has an end in this cabinet.
pub spec fn is_real(network: Network, end: End) -> Bool {
  match end.wire {
    :port(_) => end.at == network.exchange
    :house(name) =>
      network.subscribers.get(name) is some(subscriber) and end.at == subscriber.cabinet
    :pair(name, number) => {
      cable = network.cables.get(name) else return false
      number <= cable.pairs and (end.at == cable.from or end.at == cable.to)
    }
  }
}

// Whether this is a real end that's free, or that one of the steps frees.
pub spec fn can_take_join(network: Network, steps: [Step], end: End) -> Bool {
  is_freed = any step in steps { step.action == :disconnect and step.touches(end) }
  is_real(network, end) and (is_freed or not network.wiring.mates.has(end))
}

// Whether `step` suits the network, if it's done together with `steps`.
pub spec fn fits(network: Network, steps: [Step], step: Step) -> Bool {
  (a, b) = (step.splice().end_a(), step.splice().end_b())
  match step.action {
    :disconnect => network.wiring.mates.get(a) == b
    :join => a != b and can_take_join(network, steps, a) and can_take_join(network, steps, b)
  }
}

// Whether these both disconnect an end, or both join one.
pub spec fn clash(one: Step, other: Step) -> Bool {
  one.action == other.action and one.shares_an_end(other)
}

pub spec fn has_no_clash(steps: [Step]) -> Bool {
  every i in 0..steps.size {
    every j in 0..i { not clash(steps[j], steps[i]) }
  }
}

// Whether a technician could do all of these steps. Their order makes no difference to this.
pub spec fn can_be_done(network: Network, steps: [Step]) -> Bool {
  has_no_clash(steps) and every step in steps { fits(network, steps, step) }
}

// Makes the disconnections and then the joins, so a sheet can list them in any order. A step that
// can't be done is skipped, so that one check finds them all.
pub fn carry_out(edit network: Network, steps: [Step]) -> List<Conflict> {
  claim result.is_empty() == can_be_done(old network, steps)
  claim if result.is_empty() { is_outcome(old network, steps, network) }

  var conflicts = List<Conflict>()
  for i, step in steps {
    invariant network.differs_only_in_wiring(old network)
    invariant if conflicts.is_empty() {
      every one: End {
        every other: End {
          (network.wiring.mates.get(one) == other)
            == ((old network).wiring.mates.get(one) == other
              and not has_step(steps[..i], :disconnect, one, other))
        }
      }
    }

    invariant if can_be_done(old network, steps) { conflicts.is_empty() }
    invariant if conflicts.is_empty() { are_possible(old network, steps, :disconnect, i) }

    if step.action != :disconnect { continue }
    if not network.disconnect(step.splice()) {
      conflicts.push(Conflict { step: step.number, reason: :not_joined })
    }
  }

  spec opened = network
  spec could_open = conflicts.is_empty()
  for i, step in steps {
    invariant network.differs_only_in_wiring(old network)
    invariant if conflicts.is_empty() {
      could_open and every one: End {
        every other: End {
          (network.wiring.mates.get(one) == other)
            == (opened.wiring.mates.get(one) == other or has_step(steps[..i], :join, one, other))
        }
      }
    }

    invariant if can_be_done(old network, steps) { conflicts.is_empty() }
    invariant if conflicts.is_empty() { are_possible(old network, steps, :join, i) }

    if step.action != :join { continue }
    prove if conflicts.is_empty() {
      can_connect(network, step.splice()) == is_possible(old network, steps, i)
    } by {
      when_a_join_is_possible(old network, opened, network, steps, i)
    }

    network.connect(step.splice()) catch why {
      conflicts.push(Conflict { step: step.number, reason: conflict_reason(why) })
    }
  }

  conflicts
}

// What `can_be_done` asks of the steps with this action, among the first `count`.
spec fn are_possible(network: Network, steps: [Step], action: Action, count: Int) -> Bool {
  every i, step in steps {
    if i < count and step.action == action { is_possible(network, steps, i) }
  }
}

spec fn is_possible(network: Network, steps: [Step], i: Int) -> Bool {
  step = steps.get(i) else return false
  fits(network, steps, step) and every j in 0..i { not clash(steps[j], step) }
}

spec fn can_connect(network: Network, join: Join) -> Bool {
  join.a != join.b
    and can_take_join(network, [], join.end_a())
    and can_take_join(network, [], join.end_b())
}

// Whether `opened` is `before` with every disconnection made, and `now` is that with the joins
// among the first `count` steps.
spec fn is_midway(
  before: Network,
  opened: Network,
  now: Network,
  steps: [Step],
  count: Int,
) -> Bool {
  0 <= count < steps.size
    and now.differs_only_in_wiring(before)
    and are_possible(before, steps, :disconnect, steps.size)
    and (every one: End {
      every other: End {
        (opened.wiring.mates.get(one) == other)
          == (before.wiring.mates.get(one) == other
            and not has_step(steps, :disconnect, one, other))
      }
    })
    and every one: End {
      every other: End {
        (now.wiring.mates.get(one) == other)
          == (opened.wiring.mates.get(one) == other or has_step(steps[..count], :join, one, other))
      }
    }
}

proof fn when_a_join_is_possible(
  before: Network,
  opened: Network,
  now: Network,
  steps: [Step],
  i: Int,
) {
  require is_midway(before, opened, now, steps, i), steps[i].action == :join
  claim can_connect(now, steps[i].splice()) == is_possible(before, steps, i)

  when_an_end_is_free(before, opened, now, steps, i, steps[i].splice().end_a())
  when_an_end_is_free(before, opened, now, steps, i, steps[i].splice().end_b())
}

proof fn when_an_end_is_free(
  before: Network,
  opened: Network,
  now: Network,
  steps: [Step],
  count: Int,
  end: End,
) {
  require is_midway(before, opened, now, steps, count)
  claim can_take_join(now, [], end)
    == (can_take_join(before, steps, end)
      and every j in 0..count { not (steps[j].action == :join and steps[j].touches(end)) })

  prove opened.wiring.mates.has(end)
    == (before.wiring.mates.has(end)
      and not any step in steps { step.action == :disconnect and step.touches(end) })
  prove every j in 0..count {
    if steps[j].action == :join and steps[j].touches(end) { now.wiring.mates.has(end) }
  } by {
    (a, b) = (steps[j].splice().end_a(), steps[j].splice().end_b())
    prove if steps[j].action == :join {
      has_step(steps[..count], :join, a, b) and has_step(steps[..count], :join, b, a)
    }
  }
}

// Whether these steps can be done, and their outcome leaves every subscriber with service.
pub spec fn is_safe(network: Network, steps: [Step]) -> Bool {
  has_outcome = any after: Network { is_outcome(network, steps, after) }
  can_be_done(network, steps) and has_outcome and every after: Network {
    if is_outcome(network, steps, after) {
      every name, subscriber in after.subscribers { has_service(after, name, subscriber) }
    }
  }
}

// `outages` are the lines that wouldn't work once every step without a conflict was done.
pub data Check { passes: Bool, conflicts: List<Conflict>, outages: List<Line> }
pub Check is Json

pub fn check_steps(network: Network, steps: [Step]) -> Check {
  claim result.passes == is_safe(network, steps)
  claim result.conflicts.is_empty() == can_be_done(network, steps)
  claim if result.conflicts.is_empty() {
    any after: Network {
      is_outcome(network, steps, after) and is_outage_list(after, result.outages)
    }
  }

  var planned = copy network
  conflicts = carry_out(edit planned, steps)
  broken = outages(planned)
  prove every after: Network {
    if conflicts.is_empty() and broken.is_empty() and is_outcome(network, steps, after) {
      every name, subscriber in after.subscribers { has_service(after, name, subscriber) }
    }
  } by {
    same_joins_same_service(planned, after)
  }

  Check { passes: conflicts.is_empty() and broken.is_empty(), conflicts, outages: broken }
}

proof fn same_joins_same_service(one: Network, other: Network) {
  require one.differs_only_in_wiring(other)
  require every end: End { one.wiring.mates.get(end) == other.wiring.mates.get(end) }
  claim every name, subscriber in one.subscribers {
    if has_service(one, name, subscriber) { has_service(other, name, subscriber) }
  }

  prove every from: End {
    every goal: End {
      every length: lines.Length {
        lines.leads_to(one, from, goal, length.pairs)
          == lines.leads_to(other, from, goal, length.pairs)
      }
    }
  } by {
    same_joins_same_paths(one, other, from, goal, length.pairs)
  }
}

proof fn same_joins_same_paths(one: Network, other: Network, from: End, goal: End, pairs: Int) {
  require one.differs_only_in_wiring(other)
  require every end: End { one.wiring.mates.get(end) == other.wiring.mates.get(end) }
  claim lines.leads_to(one, from, goal, pairs) == lines.leads_to(other, from, goal, pairs)

  if pairs > 0 and lines.beyond(one, from) is some(far) {
    same_joins_same_paths(one, other, far, goal, pairs - 1)
  }
}
