// Steps as an upload or a proposal sends them, before they have their numbers.
import json { Json }
import ./names { Name }
import ./steps { Action, Step }
import ./wiring { Wire }

// This has room for a sheet's most steps, with the longest names.
pub const max_body = 8 << 20

pub data PlannedStep { action: Action, at: Name, a: Wire, b: Wire }
pub PlannedStep is Json

pub fn number_steps(planned: [PlannedStep], after: Int = 0) -> List<Step> {
  claim result.size == planned.size and every i, step in result {
    step.number == after + i + 1
      and (step.action, step.at, step.a, step.b)
        == (planned[i].action, planned[i].at, planned[i].a, planned[i].b)
  }

  List.filled_by(planned.size, i => {
    PlannedStep { action, at, a, b } = planned[i]
    Step { number: after + i + 1, action, at, a, b }
  })
}
