// A change to the steps of a sheet that's under way.
import ./network { Network }
import ./partial { besides }
import ./sheet { Stamp, Title }
import ./steps { Check, Conflict, Step, check_steps, is_safe }

pub data Amendment {
  id: Text,
  reason: Title,
  proposed: Stamp,
  drop: List<Int>,  // the steps' numbers, in order
  add: Frozen<List<Step>>,
}

// `dropped` has the steps that it took off the remaining list.
pub data ApprovedAmendment { amendment: Amendment, approved: Stamp, dropped: Frozen<List<Step>> }

// The steps that would remain if this were approved.
pub fn Amendment.applied_to(self, remaining: [Step]) -> List<Step> {
  claim result == besides(remaining, Set.of(@drop)) + @add

  numbers = Set.of(@drop)
  remaining.filter(step => not numbers.has(step.number)) + @add
}

// Whether it drops only steps that remain, and leaves steps that are safe.
pub spec fn Amendment.suits(self, network: Network, remaining: [Step]) -> Bool {
  drops_remaining = every number in @drop {
    any step in remaining { step.number == number }
  }

  drops_remaining and is_safe(network, besides(remaining, Set.of(@drop)) + @add)
}

pub fn Amendment.check(self, network: Network, remaining: [Step]) -> Check {
  claim result.passes == @suits(network, remaining)

  numbers = Set.of(remaining.map(step => step.number))
  gone = @drop.filter(number => not numbers.has(number))
  rest = check_steps(network, @applied_to(remaining))
  Check {
    passes: gone.is_empty() and rest.passes,
    conflicts: gone.map(step => Conflict { step, reason: :not_remaining }) + rest.conflicts,
    outages: rest.outages,
  }
}
