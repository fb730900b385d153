// The routes for amending a sheet that's under way.
import error
import json { Json }
import server/http { Created, Later, Reply, Request, Response }
import server/saved_state { Tx }
import server/verbs { Verbs }
import ./access { Planner, Role, Technician, check_is_planner, stamp }
import ./errors
import ./names { Name }
import ./planned_steps { PlannedStep, max_body, number_steps }
import ./room
import ./sheet { Title, is_amended, max_steps }
import ./state { State }
import ./views { shows_saved, view }

pub fn add_routes(edit router: http.Router<Text>) {
  router.with(room.plan_options(max_body), group => {
    group.write_stream("POST /settlements/:settlement/sheets/:id/amendments", propose)
  })

  router.write("POST /settlements/:settlement/sheets/:id/amendments/:amendment_id/approve", approve)
  router.write("DELETE /settlements/:settlement/sheets/:id/amendments/:amendment_id", withdraw)
}

data Proposal is Json { reason: Title, drop: List<Int> = [], add: List<PlannedStep> = [] }
  where not (drop.is_empty() and add.is_empty()), "must drop or add a step"

// Like a sheet, an amendment is saved even if it fails its check.
fn propose(
  technician: Technician,
  edit out: http.Stream,
  request: Request,
  settlement: Name,
  id: Str,
  body: Later<Proposal>,
) {
  room.write_plan(edit out, request, technician.caller, body, (state, tx, new) => {
    claim succeeds == can_propose(old state, settlement, id, new.drop, new.add)
    claim if succeeds {
      has_proposed(old state, state, settlement, id, new.drop, new.add)
    }

    var sheet = state.sheet(settlement, id)
    add = number_steps(new.add, after: sheet.step_count())
    sheet.propose(tx.new_id(), new.reason, stamp(tx), Set.of(new.drop), add) catch objection {
      fail errors.for_objection(objection)
    }

    response = Created(view(id, sheet, state.network(settlement))).respond()
    state.update_sheet(settlement, id, sheet)
    response
  })
}

fn approve(
  planner: Planner,
  request: Request,
  settlement: Name,
  id: Str,
  amendment_id: Str,
) -> Response {
  room.write(request, planner.caller, (state, tx) => {
    claim succeeds == can_approve(old state, settlement, id, amendment_id, tx)
    claim if succeeds { has_amended(old state, state, settlement, id) }
    claim if succeeds { shows_saved(state, settlement, id, result) }

    check_is_planner(tx)
    network = state.network(settlement)
    var sheet = state.sheet(settlement, id)
    sheet.approve_amendment(network, amendment_id, stamp(tx)) catch objection {
      fail errors.for_objection(objection)
    }

    response = http.json_of(200, view(id, sheet, network))
    state.update_sheet(settlement, id, sheet)
    response
  })
}

fn withdraw(
  technician: Technician,
  request: Request,
  settlement: Name,
  id: Str,
  amendment_id: Str,
) -> Response {
  room.write(request, technician.caller, (state, tx) => {
    claim succeeds == can_withdraw(old state, settlement, id, amendment_id, tx)
    claim if succeeds {
      state.sheets.row((settlement, id)) is some(saved) and saved.waiting is none
    }

    room.allow_store_reserve(edit tx)  // This makes room.
    var sheet = state.sheet(settlement, id)
    amendment = error.found(sheet.find_amendment(amendment_id))
    if amendment.proposed.member_id != tx.user_id { check_is_planner(tx) }
    sheet.withdraw(amendment_id) catch objection { fail errors.for_objection(objection) }
    state.update_sheet(settlement, id, sheet)
    http.empty(204)
  })
}

// ## What the routes claim

spec fn can_propose(
  state: State,
  settlement: Text,
  id: Str,
  drop: [Int],
  add: [PlannedStep],
) -> Bool {
  sheet = state.sheets.row((settlement, id)) else return false
  state.networks.row(settlement) is not none
    and sheet.is_under_way()
    and sheet.waiting is none
    and sheet.has_steps(Set.of(drop))
    and sheet.step_count() + add.size <= max_steps
}

spec fn has_proposed(
  before: State,
  after: State,
  settlement: Text,
  id: Str,
  drop: [Int],
  add: [PlannedStep],
) -> Bool {
  was = before.sheets.row((settlement, id)) else return false
  saved = after.sheets.row((settlement, id))?.waiting else return false
  (every number: Int { saved.drop.has(number) == drop.has(number) })
    and saved.add.size == add.size
    and every i, step in saved.add {
      step.number == was.step_count() + i + 1
        and (step.action, step.at, step.a, step.b) == (add[i].action, add[i].at, add[i].a, add[i].b)
    }
}

spec fn can_approve(state: State, settlement: Text, id: Str, amendment_id: Str, tx: Tx) -> Bool {
  network = state.networks.row(settlement) else return false
  sheet = state.sheets.row((settlement, id)) else return false
  amendment = sheet.waiting else return false
  amendment.id == amendment_id
    and tx.role >= Int(Role.planner)
    and tx.user_id != amendment.proposed.member_id
    and amendment.suits(network, sheet.remaining)
}

spec fn has_amended(before: State, after: State, settlement: Text, id: Str) -> Bool {
  was = before.sheets.row((settlement, id)) else return false
  now = after.sheets.row((settlement, id)) else return false
  is_amended(was, now)
}

spec fn can_withdraw(state: State, settlement: Text, id: Str, amendment_id: Str, tx: Tx) -> Bool {
  amendment = state.sheets.row((settlement, id))?.waiting else return false
  amendment.id == amendment_id
    and (tx.user_id == amendment.proposed.member_id or tx.role >= Int(Role.planner))
}
