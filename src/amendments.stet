// The routes for amending a sheet that's under way.
import error
import json { Json }
import server/http { Created, Reply, Request, Response }
import server/verbs { Verbs }
import ./access { Planner, Technician, check_is_planner }
import ./names { Name }
import ./sheet { Title }
import ./sheets { PlannedStep, max_body, number_steps, refused, stamp, view }
import ./state { database }

pub fn add_routes(edit router: http.Router<Text>) {
  router.with(http.Options { max_body }, group => {
    group.write("POST /settlements/:settlement/sheets/:id/amendments", propose)
  })

  router.write("POST /settlements/:settlement/sheets/:id/amendments/:amendment_id/approve", approve)
  router.write("DELETE /settlements/:settlement/sheets/:id/amendments/:amendment_id", withdraw)
}

data Proposal is Json { reason: Title, drop: List<Int> = [], add: List<PlannedStep> = [] }
  where not (drop.is_empty() and add.is_empty()), "must drop or add a step"

// Like a sheet, an amendment is saved even if it fails its check.
fn propose(
  technician: Technician,
  request: Request,
  settlement: Name,
  id: Str,
  new: Proposal,
) -> Response {
  database.write(request, technician.caller, (state, tx) => {
    var sheet = state.sheet(settlement, id)
    add = number_steps(new.add, after: sheet.step_count())
    sheet.propose(tx.new_id(), new.reason, stamp(tx), Set.of(new.drop), add) catch objection {
      fail refused(objection)
    }

    response = Created(view(id, sheet, state.network(settlement))).respond()
    state.update_sheet(settlement, id, sheet)
    response
  })
}

fn approve(
  planner: Planner,
  request: Request,
  settlement: Name,
  id: Str,
  amendment_id: Str,
) -> Response {
  database.write(request, planner.caller, (state, tx) => {
    check_is_planner(tx)
    network = state.network(settlement)
    var sheet = state.sheet(settlement, id)
    sheet.approve_amendment(network, amendment_id, stamp(tx)) catch objection {
      fail refused(objection)
    }

    response = http.json_of(200, view(id, sheet, network))
    state.update_sheet(settlement, id, sheet)
    response
  })
}

fn withdraw(
  technician: Technician,
  request: Request,
  settlement: Name,
  id: Str,
  amendment_id: Str,
) -> Response {
  database.write(request, technician.caller, (state, tx) => {
    tx.allow_when_full()  // This makes room.
    var sheet = state.sheet(settlement, id)
    amendment = error.found(sheet.find_amendment(amendment_id))
    if amendment.proposed.member_id != tx.user_id { check_is_planner(tx) }
    sheet.withdraw(amendment_id) catch objection { fail refused(objection) }
    state.update_sheet(settlement, id, sheet)
    http.empty(204)
  })
}
