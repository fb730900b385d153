// The routes for cutover sheets.
import error
import json { Json }
import server/http { Created, Reply, Request, Response }
import server/saved_state { Tx }
import server/verbs { Verbs }
import ./access { Planner, Technician }
import ./names { Name }
import ./network { Network }
import ./sheet { Objection, Sheet, Stamp, Status, Title, max_steps }
import ./state { database }
import ./steps { Action, Check, Step, check_steps }
import ./wiring { Wire }

pub fn add_routes(edit router: http.Router<Text>) {
  router.write("POST /settlements/:settlement/sheets", upload)
  router.read("GET /settlements/:settlement/sheets", list)
  router.read("GET /settlements/:settlement/sheets/:id", show)
  router.write("POST /settlements/:settlement/sheets/:id/approve", approve)
}

data PlannedStep is Json { action: Action, at: Name, a: Wire, b: Wire }
type PlannedSteps = List<PlannedStep> where 1 <= it.size <= max_steps
data Upload is Json { title: Title, steps: PlannedSteps }

// A sheet that fails its check is saved too, so that a planner can see it. It may pass later, as
// when a pair is repaired.
fn upload(technician: Technician, request: Request, settlement: Name, new: Upload) -> Response {
  steps = List.filled_by(new.steps.size, i => {
    PlannedStep { action, at, a, b } = new.steps[i]
    Step { number: i + 1, action, at, a, b }
  })

  database.write(request, technician.caller, (state, tx) => {
    network = state.network(settlement)
    (id, sheet) = (tx.new_id(), Sheet(new.title, stamp(tx), steps))
    state.sheets.insert((settlement, id), sheet)
    Created(view(id, sheet, network)).respond()
  })
}

type PageSize = Int where 1 <= it <= 200
data Wanted is http.Query { from: Text = "", limit: PageSize = 50 }
data Heading is Json { id: Text, title: Text, status: Status, steps_remaining: Int }
data Headings is Json { sheets: List<Heading>, next: Text? }

// The newest comes first.
fn list(_: Technician, request: Request, settlement: Name, wanted: Wanted) -> Headings {
  database.read(request, state => {
    network = state.network(settlement)
    rows = state.sheets.all().under(settlement).reversed()
    page = rows.page(wanted.from, wanted.limit, ((_, id), sheet) => {
      Heading {
        id,
        title: sheet.title,
        status: sheet.status(network),
        steps_remaining: sheet.remaining.size,
      }
    })

    Headings { sheets: page.items, next: page.next }
  })
}

fn show(_: Technician, request: Request, settlement: Name, id: Str) -> SheetView {
  database.read(request, state => view(id, state.sheet(settlement, id), state.network(settlement)))
}

fn approve(planner: Planner, request: Request, settlement: Name, id: Str) -> Response {
  database.write(request, planner.caller, (state, tx) => {
    network = state.network(settlement)
    var sheet = state.sheet(settlement, id)
    sheet.approve(network, stamp(tx)) catch objection { fail refused(objection) }
    if state.sheets.has_conflict((settlement, id), sheet) {
      fail error.conflict("another sheet is under way here", code: "another_under_way")
    }

    state.sheets.put((settlement, id), sheet)
    http.json_of(200, view(id, sheet, network))
  })
}

fn stamp(tx: Tx) -> Stamp {
  member = tx.members.get(tx.user_id) else panic("only a member can be signed in")
  Stamp { member_id: tx.user_id, name: member.name, at: tx.now }
}

// ## Replies

data StampView is Json { by: Text, at: Moment }

// `check` is of the remaining steps, against the network as it is now.
data SheetView is Json {
  id: Text,
  title: Text,
  status: Status,
  uploaded: StampView,
  approved: StampView?,
  remaining: List<Step>,
  check: Check,
}

fn view(id: Str, sheet: Sheet, network: Network) -> SheetView {
  SheetView {
    id,
    title: sheet.title,
    status: sheet.status(network),
    uploaded: view_stamp(sheet.uploaded),
    approved: sheet.approved.map(view_stamp),
    remaining: sheet.remaining,
    check: check_steps(network, sheet.remaining),
  }
}

fn view_stamp(stamp: Stamp) -> StampView { StampView { by: stamp.name, at: stamp.at } }

fn refused(objection: Objection) -> error.Error {
  code: error.Sentence = "{objection}"
  match objection {
    :already_approved => error.conflict("the sheet has already been approved", code)
    :own_sheet => error.forbidden("a sheet can't be approved by its author", code)
    :check_failed => error.conflict("the sheet doesn't pass its check, which says why", code)
  }
}
