// How a reply shows a sheet and its amendments.
import json { Json }
import server/http { Response }
import ./amendment { Amendment }
import ./lines { Line, is_outage_list, outages }
import ./network { Network }
import ./sheet { Sheet, Stamp, Status }
import ./state { State }
import ./steps { Check, Step, check_steps }

data StampView is Json { by: Text, at: Moment }

data CommitView is Json { by: Text, at: Moment, steps: List<Step> }

data AmendmentView is Json {
  id: Text,
  reason: Text,
  proposed: StampView,
  drop: List<Step>,
  add: List<Step>,
  check: Check? = none,
  approved: StampView? = none,
}

// `outages` are the settlement's as it is now, and `check` says what the remaining steps would
// leave.
pub data SheetView is Json {
  id: Text,
  title: Text,
  status: Status,
  uploaded: StampView,
  approved: StampView?,
  canceled: StampView?,
  commits: List<CommitView>,
  remaining: List<Step>,
  amendments: List<AmendmentView>,
  outages: List<Line>,
  check: Check,
}

pub fn view(id: Str, sheet: Sheet, network: Network) -> SheetView {
  claim result.id == id and result.remaining == sheet.remaining
  claim result.commits.map(each => (each.by, each.at, each.steps))
    == sheet.commits.map(each => (each.reported.name, each.reported.at, each.steps))
  claim is_outage_list(network, result.outages)
  claim result.status == sheet.status(network)
  claim identical(result.check, check_steps(network, sheet.remaining))
  claim if sheet.waiting is some(waiting) {
    result.amendments.last()?.check?.passes == waiting.suits(network, sheet.remaining)
  }

  var amendments = sheet.amendments.map(each => AmendmentView {
    ..view_amendment(each.amendment, each.dropped),
    approved: view_stamp(each.approved),
  })

  if sheet.waiting is some(waiting) {
    amendments.push(AmendmentView {
      ..view_amendment(waiting, sheet.steps_numbered(Set.of(waiting.drop))),
      check: waiting.check(network, sheet.remaining),
    })
  }

  SheetView {
    id,
    title: sheet.title,
    status: sheet.status(network),
    uploaded: view_stamp(sheet.uploaded),
    approved: sheet.approved.map(view_stamp),
    canceled: sheet.canceled.map(view_stamp),
    commits: sheet.commits.map(each => CommitView {
      by: each.reported.name,
      at: each.reported.at,
      steps: each.steps,
    }),
    remaining: sheet.remaining,
    amendments,
    outages: outages(network),
    check: check_steps(network, sheet.remaining),
  }
}

fn view_amendment(amendment: Amendment, drop: [Step]) -> AmendmentView {
  AmendmentView {
    id: amendment.id,
    reason: amendment.reason,
    proposed: view_stamp(amendment.proposed),
    drop,
    add: amendment.add,
  }
}

fn view_stamp(stamp: Stamp) -> StampView { StampView { by: stamp.name, at: stamp.at } }

// ## What routes claim of their replies

pub spec fn is_saved_view(state: State, settlement: Text, id: Str, shown: SheetView) -> Bool {
  network = state.networks.row(settlement) else return false
  sheet = state.sheets.row((settlement, id)) else return false
  identical(shown, view(id, sheet, network))
}

pub spec fn shows_saved(state: State, settlement: Text, id: Str, response: Response) -> Bool {
  network = state.networks.row(settlement) else return false
  sheet = state.sheets.row((settlement, id)) else return false
  identical(response, http.json_of(200, view(id, sheet, network)))
}
