// Carries out disconnections and joins, and checks where they would leave each subscriber.
import json { Json }
import ./lines { Line, has_service, outages }
import ./names { Name }
import ./network { Network, Refusal }
import ./wiring { End, Join, Wire }

pub type Action = disconnect | join

// `number` is the step's place on its sheet, counting from 1.
pub data Step { number: Int, action: Action, at: Name, a: Wire, b: Wire }
pub Step is Json

pub fn Step.splice(self) -> Join { Join { at: @at, a: @a, b: @b } }

// A step that can't be done, and why.
pub data Conflict { step: Int, reason: Refusal }
pub Conflict is Json

pub spec fn has_step(steps: [Step], action: Action, one: End, other: End) -> Bool {
  any step in steps { step.action == action and step.splice().links(one, other) }
}

// Whether `after` is `before` with just these steps done: it has the joins that they make, and
// the old ones that they don't disconnect.
pub spec fn is_outcome(before: Network, steps: [Step], after: Network) -> Bool {
  after.differs_only_in_wiring(before) and every one: End {
    every other: End {
      (after.wiring.mates.get(one) == other)
        == (has_step(steps, :join, one, other)
          or (before.wiring.mates.get(one) == other
            and not has_step(steps, :disconnect, one, other)))
    }
  }
}

// Makes the disconnections and then the joins, so a sheet can list them in any order. A step that
// can't be done is skipped, so that one check finds them all.
pub fn carry_out(edit network: Network, steps: [Step]) -> List<Conflict> {
  claim if result.is_empty() { is_outcome(old network, steps, network) }

  var conflicts = List<Conflict>()
  for i, step in steps {
    invariant network.differs_only_in_wiring(old network)
    invariant if conflicts.is_empty() {
      every one: End {
        every other: End {
          (network.wiring.mates.get(one) == other)
            == ((old network).wiring.mates.get(one) == other
              and not has_step(steps[..i], :disconnect, one, other))
        }
      }
    }

    if step.action != :disconnect { continue }
    network.disconnect(step.splice()) catch reason {
      conflicts.push(Conflict { step: step.number, reason })
    }
  }

  spec opened = network
  spec could_open = conflicts.is_empty()
  for i, step in steps {
    invariant network.differs_only_in_wiring(old network)
    invariant if conflicts.is_empty() {
      could_open and every one: End {
        every other: End {
          (network.wiring.mates.get(one) == other)
            == (opened.wiring.mates.get(one) == other or has_step(steps[..i], :join, one, other))
        }
      }
    }

    if step.action != :join { continue }
    network.connect(step.splice()) catch reason {
      conflicts.push(Conflict { step: step.number, reason })
    }
  }

  conflicts
}

// Whether these steps have an outcome at all, and it leaves every subscriber with service.
pub spec fn is_safe(network: Network, steps: [Step]) -> Bool {
  has_outcome = any after: Network { is_outcome(network, steps, after) }
  has_outcome and every after: Network {
    if is_outcome(network, steps, after) {
      every name, subscriber in after.subscribers { has_service(after, name, subscriber) }
    }
  }
}

// `outages` are the lines that wouldn't work once every step without a conflict was done.
pub data Check { passes: Bool, conflicts: List<Conflict>, outages: List<Line> }
pub Check is Json

pub fn check_steps(network: Network, steps: [Step]) -> Check {
  claim if result.passes { is_safe(network, steps) }
  claim if result.conflicts.is_empty() and is_safe(network, steps) { result.passes }

  var planned = copy network
  conflicts = carry_out(edit planned, steps)
  broken = outages(planned)
  prove every after: Network {
    if conflicts.is_empty() and broken.is_empty() and is_outcome(network, steps, after) {
      every name, subscriber in after.subscribers { has_service(after, name, subscriber) }
    }
  } by {
    same_joins_same_service(planned, after)
  }

  Check { passes: conflicts.is_empty() and broken.is_empty(), conflicts, outages: broken }
}

proof fn same_joins_same_service(one: Network, other: Network) {
  require one.differs_only_in_wiring(other)
  require every end: End { one.wiring.mates.get(end) == other.wiring.mates.get(end) }
  claim every name, subscriber in one.subscribers {
    if has_service(one, name, subscriber) { has_service(other, name, subscriber) }
  }

  prove every from: End {
    every goal: End {
      every length: lines.Length {
        lines.leads_to(one, from, goal, length.pairs)
          == lines.leads_to(other, from, goal, length.pairs)
      }
    }
  } by {
    same_joins_same_paths(one, other, from, goal, length.pairs)
  }
}

proof fn same_joins_same_paths(one: Network, other: Network, from: End, goal: End, pairs: Int) {
  require one.differs_only_in_wiring(other)
  require every end: End { one.wiring.mates.get(end) == other.wiring.mates.get(end) }
  claim lines.leads_to(one, from, goal, pairs) == lines.leads_to(other, from, goal, pairs)

  if pairs > 0 and lines.beyond(one, from) is some(far) {
    same_joins_same_paths(one, other, far, goal, pairs - 1)
  }
}
