// The routes for cutover sheets.
import error
import json { Json }
import server/http { Created, Later, Reply, Request, Response }
import server/saved_state { Tx }
import server/verbs { Verbs }
import ./access { Planner, Role, Technician, check_is_planner, stamp }
import ./errors
import ./last_approval { last_approved_id }
import ./names { Name }
import ./partial { among, besides }
import ./planned_steps { PlannedStep, max_body, number_steps }
import ./room
import ./saved_rules { has_under_way, was_approved_last }
import ./sheet { Sheet, Status, Title, max_steps }
import ./state { State, max_draft_steps, max_drafts }
import ./steps { Step, can_be_done, is_outcome, is_safe }
import ./views { SheetView, is_saved_view, shows_saved, view }

pub fn add_routes(edit router: http.Router<Text>) {
  router.with(room.plan_options(max_body), group => {
    group.write_stream("POST /settlements/:settlement/sheets", upload)
  })

  router.with(http.Options { max_body }, group => {
    group.write("POST /settlements/:settlement/sheets/:id/commits", commit)
  })

  router.read("GET /settlements/:settlement/sheets", list)
  router.read("GET /settlements/:settlement/sheets/:id", show)
  router.write("POST /settlements/:settlement/sheets/:id/approve", approve)
  router.write("POST /settlements/:settlement/sheets/:id/cancel", cancel)
  router.write("DELETE /settlements/:settlement/sheets/:id", remove)
}

type PlannedSteps = List<PlannedStep> where 1 <= it.size <= max_steps
data Upload is Json { title: Title, steps: PlannedSteps }

// A sheet that fails its check is saved too, so that a planner can see it. It may pass later, as
// when a pair is repaired.
fn upload(
  technician: Technician,
  edit out: http.Stream,
  request: Request,
  settlement: Name,
  body: Later<Upload>,
) {
  room.write_plan(edit out, request, technician.caller, body, (state, tx, new) => {
    claim succeeds
      == ((old state).networks.row(settlement) is not none
        and state.is_within_draft_limits(tx.user_id))
    claim if (old state).networks.row(settlement) is not none {
      any id: Text {
        has_added(old state, state, settlement, id, number_steps(new.steps))
      }
    }

    network = state.network(settlement)
    (id, sheet) = (tx.new_id(), Sheet(new.title, stamp(tx), number_steps(new.steps)))
    state.sheets.insert((settlement, id), sheet)
    if not state.is_within_draft_limits(tx.user_id) {
      fail error.conflict(
        "a member's drafts may number {max_drafts} and hold {max_draft_steps} steps in all",
        code: "too_many_drafts",
      )
    }

    Created(view(id, sheet, network)).respond()
  })
}

type PageSize = Int where 1 <= it <= 200
data Wanted is http.Query { from: Text = "", limit: PageSize = 50 }

data Heading is Json {
  id: Text,
  title: Text,
  status: Status,
  steps_remaining: Int,
  amendment_waiting: Bool,
}

data Headings is Json { sheets: List<Heading>, next: Text? }

// The newest comes first.
fn list(_: Technician, request: Request, settlement: Name, wanted: Wanted) -> Headings {
  room.read(request, state => {
    network = state.network(settlement)
    rows = state.sheets.all().under(settlement).reversed()
    page = rows.page(wanted.from, wanted.limit, ((_, id), sheet) => {
      Heading {
        id,
        title: sheet.title,
        status: sheet.status(network),
        steps_remaining: sheet.remaining.size,
        amendment_waiting: sheet.waiting is not none,
      }
    })

    Headings { sheets: page.items, next: page.next }
  })
}

fn show(_: Technician, request: Request, settlement: Name, id: Str) -> SheetView {
  room.read(request, state => {
    claim if succeeds { is_saved_view(state, settlement, id, result) }

    view(id, state.sheet(settlement, id), state.network(settlement))
  })
}

fn approve(planner: Planner, request: Request, settlement: Name, id: Str) -> Response {
  room.write(request, planner.caller, (state, tx) => {
    claim succeeds == can_approve(old state, settlement, id, tx)
    claim if succeeds { state.sheets.row((settlement, id))?.approved is not none }
    claim if succeeds { shows_saved(state, settlement, id, result) }

    check_is_planner(tx)
    network = state.network(settlement)
    var sheet = state.sheet(settlement, id)
    sheet.approve(network, stamp(tx)) catch objection { fail errors.for_objection(objection) }
    if state.sheet_under_way(settlement) is not none {
      fail error.conflict("another sheet is under way here", code: "another_under_way")
    }

    state.update_sheet(settlement, id, sheet)
    http.json_of(200, view(id, sheet, network))
  })
}

type StepNumbers = List<Int> where 1 <= it.size <= max_steps
data Report is Json { steps: StepNumbers }

fn commit(
  technician: Technician,
  request: Request,
  settlement: Name,
  id: Str,
  report: Report,
) -> Response {
  room.write(request, technician.caller, (state, tx) => {
    claim succeeds == can_report(old state, settlement, id, Set.of(report.steps))
    claim if succeeds {
      has_recorded(old state, state, settlement, id, Set.of(report.steps))
    }

    claim if succeeds { shows_saved(state, settlement, id, result) }

    // The work is done already, so the outage list is wrong without it.
    room.allow_store_reserve(edit tx)
    var network = state.network(settlement), sheet = state.sheet(settlement, id)
    if sheet.canceled is not none and last_approved_id(state, settlement) != id {
      fail errors.for_objection(:canceled)
    }

    sheet.commit(edit network, Set.of(report.steps), stamp(tx)) catch objection {
      fail errors.for_objection(objection)
    }

    response = http.json_of(200, view(id, sheet, network))
    state.networks.put(settlement, network)
    state.update_sheet(settlement, id, sheet)
    response
  })
}

fn cancel(planner: Planner, request: Request, settlement: Name, id: Str) -> Response {
  room.write(request, planner.caller, (state, tx) => {
    claim if succeeds { state.sheets.row((settlement, id))?.canceled is not none }
    claim if succeeds { shows_saved(state, settlement, id, result) }

    check_is_planner(tx)
    var sheet = state.sheet(settlement, id)
    sheet.cancel(stamp(tx)) catch objection { fail errors.for_objection(objection) }
    state.update_sheet(settlement, id, sheet)
    http.json_of(200, view(id, sheet, state.network(settlement)))
  })
}

fn remove(technician: Technician, request: Request, settlement: Name, id: Str) -> Response {
  room.write(request, technician.caller, (state, tx) => {
    claim succeeds == can_remove(old state, settlement, id, tx)
    claim if succeeds { state.sheets.row((settlement, id)) is none }
    claim state.sheets.differs_only_at((old state).sheets, (settlement, id))

    room.allow_store_reserve(edit tx)  // This is how room is made.
    sheet = state.sheet(settlement, id)
    if sheet.uploaded.member_id != tx.user_id { check_is_planner(tx) }
    if not sheet.is_draft() { fail errors.for_objection(:already_approved) }
    state.sheets.remove((settlement, id))
    http.empty(204)
  })
}

// ## What the routes claim

spec fn has_added(before: State, after: State, settlement: Text, id: Text, steps: [Step]) -> Bool {
  before.sheets.row((settlement, id)) is none
    and after.sheets.row((settlement, id)) is some(sheet)
    and sheet.remaining == steps
}

spec fn can_approve(state: State, settlement: Text, id: Str, tx: Tx) -> Bool {
  network = state.networks.row(settlement) else return false
  sheet = state.sheets.row((settlement, id)) else return false
  tx.role >= Int(Role.planner)
    and tx.user_id != sheet.uploaded.member_id
    and sheet.approved is none
    and sheet.canceled is none
    and is_safe(network, sheet.remaining)
    and every other: Text { not has_under_way(state, settlement, other) }
}

spec fn can_report(state: State, settlement: Text, id: Str, numbers: Set<Int>) -> Bool {
  network = state.networks.row(settlement) else return false
  sheet = state.sheets.row((settlement, id)) else return false
  sheet.approved is not none
    and (sheet.canceled is none or was_approved_last(state, settlement, id))
    and sheet.has_steps(numbers)
    and not sheet.has_dropped_any(numbers)
    and can_be_done(network, among(sheet.remaining, numbers))
}

spec fn can_remove(state: State, settlement: Text, id: Str, tx: Tx) -> Bool {
  sheet = state.sheets.row((settlement, id)) else return false
  sheet.approved is none
    and (tx.user_id == sheet.uploaded.member_id or tx.role >= Int(Role.planner))
}

// Whether the saved network and sheet have changed by just the steps with these numbers.
spec fn has_recorded(
  before: State,
  after: State,
  settlement: Text,
  id: Str,
  numbers: Set<Int>,
) -> Bool {
  from = before.networks.row(settlement) else return false
  to = after.networks.row(settlement) else return false
  was = before.sheets.row((settlement, id)) else return false
  now = after.sheets.row((settlement, id)) else return false
  is_outcome(from, among(was.remaining, numbers), to)
    and now.remaining == besides(was.remaining, numbers)
}
