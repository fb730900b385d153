// What's proved of every write, in terms that can't run. `State.rules` guards the same things at
// run time, by carrying the steps out.
import ./state { State }
import ./steps { can_be_done, is_outcome }
import ./wiring { End }

// Whether this sheet was under way and has gained a commit, and the saved network has changed by
// just the steps in that.
spec fn has_saved_report(before: State, after: State, settlement: Text, id: Text) -> Bool {
  was = before.sheets.row((settlement, id)) else return false
  now = after.sheets.row((settlement, id)) else return false
  from = before.networks.row(settlement) else return false
  to = after.networks.row(settlement) else return false
  new = now.commits.last() else return false
  was.is_under_way()
    and now.commits.size == was.commits.size + 1
    and is_outcome(from, new.steps, to)
}

pub spec fn only_reports_rewire(before: State, after: State) -> Bool {
  every settlement: Text {
    if before.networks.row(settlement) is some(from)
        and after.networks.row(settlement) is some(to) {
      is_untouched = every end: End { from.wiring.mates.get(end) == to.wiring.mates.get(end) }
      is_untouched or any id: Text { has_saved_report(before, after, settlement, id) }
    }
  }
}

pub spec fn each_report_rewires(before: State, after: State) -> Bool {
  every settlement: Text {
    every id: Text {
      if before.sheets.row((settlement, id)) is some(was)
          and after.sheets.row((settlement, id)) is some(now) {
        now.commits == was.commits or has_saved_report(before, after, settlement, id)
      }
    }
  }
}

pub spec fn has_under_way(state: State, settlement: Text, id: Text) -> Bool {
  state.sheets.row((settlement, id)) is some(sheet) and sheet.is_under_way()
}

pub spec fn has_one_sheet_at_a_time(state: State) -> Bool {
  every settlement: Text {
    every one: Text {
      every other: Text {
        if has_under_way(state, settlement, one) and has_under_way(state, settlement, other) {
          one == other
        }
      }
    }
  }
}

// Whether each sheet that's under way has steps that can all be done on the saved network.
pub spec fn can_finish(state: State) -> Bool {
  every settlement: Text {
    every id: Text {
      if state.sheets.row((settlement, id)) is some(sheet) and sheet.is_under_way() {
        state.networks.row(settlement) is some(network) and can_be_done(network, sheet.remaining)
      }
    }
  }
}

pub proof fn a_new_server_is_in_order() {
  claim has_one_sheet_at_a_time(State {}) and can_finish(State {})
}
