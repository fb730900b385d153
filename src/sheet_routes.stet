// The routes for cutover sheets.
import error
import json { Json }
import server/http { Created, Later, Reply, Request, Response }
import server/saved_state { Tx }
import server/verbs { Verbs }
import ./access { Planner, Role, Technician, check_is_planner }
import ./amendment { Amendment }
import ./last_approval { last_approved_id }
import ./lines { Line, is_outage_list, outages }
import ./names { Name }
import ./network { Network }
import ./partial { among, besides }
import ./room
import ./saved_rules { has_under_way, was_approved_last }
import ./sheet { Objection, Sheet, Stamp, Status, Title, max_steps }
import ./state { State, database, max_draft_steps, max_drafts }
import ./steps { Action, Check, Step, can_be_done, check_steps, is_outcome, is_safe }
import ./wiring { Wire }

// This has room for a sheet's most steps, with the longest names.
pub const max_body = 8 << 20

pub fn add_routes(edit router: http.Router<Text>) {
  router.with(room.plan_options(max_body), group => {
    group.write_stream("POST /settlements/:settlement/sheets", upload)
  })

  router.with(http.Options { max_body }, group => {
    group.write("POST /settlements/:settlement/sheets/:id/commits", commit)
  })

  router.read("GET /settlements/:settlement/sheets", list)
  router.read("GET /settlements/:settlement/sheets/:id", show)
  router.write("POST /settlements/:settlement/sheets/:id/approve", approve)
  router.write("POST /settlements/:settlement/sheets/:id/cancel", cancel)
  router.write("DELETE /settlements/:settlement/sheets/:id", remove)
}

pub data PlannedStep { action: Action, at: Name, a: Wire, b: Wire }
pub PlannedStep is Json

type PlannedSteps = List<PlannedStep> where 1 <= it.size <= max_steps
data Upload is Json { title: Title, steps: PlannedSteps }

// A sheet that fails its check is saved too, so that a planner can see it. It may pass later, as
// when a pair is repaired.
fn upload(
  technician: Technician,
  edit out: http.Stream,
  request: Request,
  settlement: Name,
  body: Later<Upload>,
) {
  room.write_plan(edit out, request, technician.caller, body, (state, tx, new) => {
    claim succeeds
      == ((old state).networks.row(settlement) is not none
        and state.is_within_draft_limits(tx.user_id))
    claim if (old state).networks.row(settlement) is not none {
      any id: Text {
        has_added(old state, state, settlement, id, number_steps(new.steps))
      }
    }

    network = state.network(settlement)
    (id, sheet) = (tx.new_id(), Sheet(new.title, stamp(tx), number_steps(new.steps)))
    state.sheets.insert((settlement, id), sheet)
    if not state.is_within_draft_limits(tx.user_id) {
      fail error.conflict(
        "a member's drafts may number {max_drafts} and hold {max_draft_steps} steps in all",
        code: "too_many_drafts",
      )
    }

    Created(view(id, sheet, network)).respond()
  })
}

pub fn number_steps(planned: [PlannedStep], after: Int = 0) -> List<Step> {
  claim result.size == planned.size and every i, step in result {
    step.number == after + i + 1
      and (step.action, step.at, step.a, step.b)
        == (planned[i].action, planned[i].at, planned[i].a, planned[i].b)
  }

  List.filled_by(planned.size, i => {
    PlannedStep { action, at, a, b } = planned[i]
    Step { number: after + i + 1, action, at, a, b }
  })
}

type PageSize = Int where 1 <= it <= 200
data Wanted is http.Query { from: Text = "", limit: PageSize = 50 }

data Heading is Json {
  id: Text,
  title: Text,
  status: Status,
  steps_remaining: Int,
  amendment_waiting: Bool,
}

data Headings is Json { sheets: List<Heading>, next: Text? }

// The newest comes first.
fn list(_: Technician, request: Request, settlement: Name, wanted: Wanted) -> Headings {
  room.read(request, state => {
    network = state.network(settlement)
    rows = state.sheets.all().under(settlement).reversed()
    page = rows.page(wanted.from, wanted.limit, ((_, id), sheet) => {
      Heading {
        id,
        title: sheet.title,
        status: sheet.status(network),
        steps_remaining: sheet.remaining.size,
        amendment_waiting: sheet.waiting is not none,
      }
    })

    Headings { sheets: page.items, next: page.next }
  })
}

fn show(_: Technician, request: Request, settlement: Name, id: Str) -> SheetView {
  room.read(request, state => {
    claim if succeeds { is_saved_view(state, settlement, id, result) }

    view(id, state.sheet(settlement, id), state.network(settlement))
  })
}

fn approve(planner: Planner, request: Request, settlement: Name, id: Str) -> Response {
  room.write(request, planner.caller, (state, tx) => {
    claim succeeds == can_approve(old state, settlement, id, tx)
    claim if succeeds { state.sheets.row((settlement, id))?.approved is not none }
    claim if succeeds { shows_saved(state, settlement, id, result) }

    check_is_planner(tx)
    network = state.network(settlement)
    var sheet = state.sheet(settlement, id)
    sheet.approve(network, stamp(tx)) catch objection { fail refused(objection) }
    if state.sheet_under_way(settlement) is not none {
      fail error.conflict("another sheet is under way here", code: "another_under_way")
    }

    state.update_sheet(settlement, id, sheet)
    http.json_of(200, view(id, sheet, network))
  })
}

type StepNumbers = List<Int> where 1 <= it.size <= max_steps
data Report is Json { steps: StepNumbers }

fn commit(
  technician: Technician,
  request: Request,
  settlement: Name,
  id: Str,
  report: Report,
) -> Response {
  room.write(request, technician.caller, (state, tx) => {
    claim succeeds == can_report(old state, settlement, id, Set.of(report.steps))
    claim if succeeds {
      has_recorded(old state, state, settlement, id, Set.of(report.steps))
    }

    claim if succeeds { shows_saved(state, settlement, id, result) }

    tx.allow_when_full()  // The work is done already, so the outage list is wrong without it.
    var network = state.network(settlement), sheet = state.sheet(settlement, id)
    if sheet.canceled is not none and last_approved_id(state, settlement) != id {
      fail refused(:canceled)
    }

    sheet.commit(edit network, Set.of(report.steps), stamp(tx)) catch objection {
      fail refused(objection)
    }

    response = http.json_of(200, view(id, sheet, network))
    state.networks.put(settlement, network)
    state.update_sheet(settlement, id, sheet)
    response
  })
}

fn cancel(planner: Planner, request: Request, settlement: Name, id: Str) -> Response {
  room.write(request, planner.caller, (state, tx) => {
    claim if succeeds { state.sheets.row((settlement, id))?.canceled is not none }
    claim if succeeds { shows_saved(state, settlement, id, result) }

    check_is_planner(tx)
    var sheet = state.sheet(settlement, id)
    sheet.cancel(stamp(tx)) catch objection { fail refused(objection) }
    state.update_sheet(settlement, id, sheet)
    http.json_of(200, view(id, sheet, state.network(settlement)))
  })
}

fn remove(technician: Technician, request: Request, settlement: Name, id: Str) -> Response {
  room.write(request, technician.caller, (state, tx) => {
    claim succeeds == can_remove(old state, settlement, id, tx)
    claim if succeeds { state.sheets.row((settlement, id)) is none }
    claim state.sheets.differs_only_at((old state).sheets, (settlement, id))

    tx.allow_when_full()  // This is how room is made.
    sheet = state.sheet(settlement, id)
    if sheet.uploaded.member_id != tx.user_id { check_is_planner(tx) }
    if not sheet.is_draft() { fail refused(:already_approved) }
    state.sheets.remove((settlement, id))
    http.empty(204)
  })
}

pub fn stamp(tx: Tx) -> Stamp {
  member = tx.members.get(tx.user_id) else panic("only a member can be signed in")
  Stamp { member_id: tx.user_id, name: member.name, at: tx.now }
}

// ## Replies

data StampView is Json { by: Text, at: Moment }

data CommitView is Json { by: Text, at: Moment, steps: List<Step> }

data AmendmentView is Json {
  id: Text,
  reason: Text,
  proposed: StampView,
  drop: List<Step>,
  add: List<Step>,
  check: Check? = none,
  approved: StampView? = none,
}

// `outages` are the settlement's as it is now, and `check` says what the remaining steps would
// leave.
pub data SheetView is Json {
  id: Text,
  title: Text,
  status: Status,
  uploaded: StampView,
  approved: StampView?,
  canceled: StampView?,
  commits: List<CommitView>,
  remaining: List<Step>,
  amendments: List<AmendmentView>,
  outages: List<Line>,
  check: Check,
}

pub fn view(id: Str, sheet: Sheet, network: Network) -> SheetView {
  claim result.id == id and result.remaining == sheet.remaining
  claim result.commits.map(each => (each.by, each.at, each.steps))
    == sheet.commits.map(each => (each.reported.name, each.reported.at, each.steps))
  claim is_outage_list(network, result.outages)
  claim result.status == sheet.status(network)
  claim identical(result.check, check_steps(network, sheet.remaining))
  claim if sheet.waiting is some(waiting) {
    result.amendments.last()?.check?.passes == waiting.suits(network, sheet.remaining)
  }

  var amendments = sheet.amendments.map(each => AmendmentView {
    ..view_amendment(each.amendment, each.dropped),
    approved: view_stamp(each.approved),
  })

  if sheet.waiting is some(waiting) {
    amendments.push(AmendmentView {
      ..view_amendment(waiting, sheet.steps_numbered(Set.of(waiting.drop))),
      check: waiting.check(network, sheet.remaining),
    })
  }

  SheetView {
    id,
    title: sheet.title,
    status: sheet.status(network),
    uploaded: view_stamp(sheet.uploaded),
    approved: sheet.approved.map(view_stamp),
    canceled: sheet.canceled.map(view_stamp),
    commits: sheet.commits.map(each => CommitView {
      by: each.reported.name,
      at: each.reported.at,
      steps: each.steps,
    }),
    remaining: sheet.remaining,
    amendments,
    outages: outages(network),
    check: check_steps(network, sheet.remaining),
  }
}

fn view_amendment(amendment: Amendment, drop: [Step]) -> AmendmentView {
  AmendmentView {
    id: amendment.id,
    reason: amendment.reason,
    proposed: view_stamp(amendment.proposed),
    drop,
    add: amendment.add,
  }
}

fn view_stamp(stamp: Stamp) -> StampView { StampView { by: stamp.name, at: stamp.at } }

pub fn refused(objection: Objection) -> error.Error {
  match objection {
    :already_approved => error.conflict("the sheet has already been approved", "already_approved")
    :own_sheet => error.forbidden("a sheet can't be approved by its author", "own_sheet")
    :check_failed => error.conflict("the sheet doesn't pass its check", "check_failed")
    :not_approved => error.conflict("the sheet hasn't been approved", "not_approved")
    :canceled => error.conflict("the sheet has been canceled", "canceled")
    :finished => error.conflict("the sheet is finished", "finished")
    :no_such_step(number) => error.bad_request("the sheet has no step {number}", "no_such_step")
    :step_dropped(number) => error.conflict("step {number} has been dropped", "step_dropped")
    :out_of_order(conflict) => {
      error.conflict("step {conflict.step} can't be done yet: {conflict.reason}", "out_of_order")
    }
    :amendment_waiting => error.conflict("an amendment is already waiting", "amendment_waiting")
    :too_many_steps => error.conflict("a step's number can't pass {max_steps}", "too_many_steps")
    :no_such_amendment => error.not_found()
    :amendment_approved =>
      error.conflict("the amendment has already been approved", "already_approved")
    :own_amendment =>
      error.forbidden("an amendment can't be approved by its author", "own_amendment")
    :amendment_check_failed =>
      error.conflict("the amendment doesn't pass its check", "check_failed")
  }
}

// ## What the routes claim

spec fn has_added(before: State, after: State, settlement: Text, id: Text, steps: [Step]) -> Bool {
  before.sheets.row((settlement, id)) is none
    and after.sheets.row((settlement, id)) is some(sheet)
    and sheet.remaining == steps
}

spec fn can_approve(state: State, settlement: Text, id: Str, tx: Tx) -> Bool {
  network = state.networks.row(settlement) else return false
  sheet = state.sheets.row((settlement, id)) else return false
  tx.role >= Int(Role.planner)
    and tx.user_id != sheet.uploaded.member_id
    and sheet.approved is none
    and sheet.canceled is none
    and is_safe(network, sheet.remaining)
    and every other: Text { not has_under_way(state, settlement, other) }
}

spec fn can_report(state: State, settlement: Text, id: Str, numbers: Set<Int>) -> Bool {
  network = state.networks.row(settlement) else return false
  sheet = state.sheets.row((settlement, id)) else return false
  sheet.approved is not none
    and (sheet.canceled is none or was_approved_last(state, settlement, id))
    and sheet.has_steps(numbers)
    and not sheet.has_dropped_any(numbers)
    and can_be_done(network, among(sheet.remaining, numbers))
}

spec fn can_remove(state: State, settlement: Text, id: Str, tx: Tx) -> Bool {
  sheet = state.sheets.row((settlement, id)) else return false
  sheet.approved is none
    and (tx.user_id == sheet.uploaded.member_id or tx.role >= Int(Role.planner))
}

// Whether the saved network and sheet have changed by just the steps with these numbers.
spec fn has_recorded(
  before: State,
  after: State,
  settlement: Text,
  id: Str,
  numbers: Set<Int>,
) -> Bool {
  from = before.networks.row(settlement) else return false
  to = after.networks.row(settlement) else return false
  was = before.sheets.row((settlement, id)) else return false
  now = after.sheets.row((settlement, id)) else return false
  is_outcome(from, among(was.remaining, numbers), to)
    and now.remaining == besides(was.remaining, numbers)
}

spec fn is_saved_view(state: State, settlement: Text, id: Str, shown: SheetView) -> Bool {
  network = state.networks.row(settlement) else return false
  sheet = state.sheets.row((settlement, id)) else return false
  identical(shown, view(id, sheet, network))
}

pub spec fn shows_saved(state: State, settlement: Text, id: Str, response: Response) -> Bool {
  network = state.networks.row(settlement) else return false
  sheet = state.sheets.row((settlement, id)) else return false
  identical(response, http.json_of(200, view(id, sheet, network)))
}
