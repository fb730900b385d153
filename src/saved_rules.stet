// What's proved of every write, in terms that can't run. rules.stet guards the same things at
// run time, by carrying the steps out.
import ./state { State }
import ./steps { can_be_done, is_outcome }
import ./wiring { End }

// Whether this sheet was the last to be approved and has gained a commit, and the saved network has
// changed by just the steps in that.
spec fn has_saved_report(before: State, after: State, settlement: Text, id: Text) -> Bool {
  was = before.sheets.row((settlement, id)) else return false
  now = after.sheets.row((settlement, id)) else return false
  from = before.networks.row(settlement) else return false
  to = after.networks.row(settlement) else return false
  new = now.commits.last() else return false
  was_approved_last(before, settlement, id)
    and now.commits.size == was.commits.size + 1
    and is_outcome(from, new.steps, to)
}

pub spec fn only_reports_rewire(before: State, after: State) -> Bool {
  every settlement: Text {
    if before.networks.row(settlement) is some(from)
        and after.networks.row(settlement) is some(to) {
      is_untouched = every end: End { from.wiring.mates.get(end) == to.wiring.mates.get(end) }
      is_untouched or any id: Text { has_saved_report(before, after, settlement, id) }
    }
  }
}

pub spec fn each_report_rewires(before: State, after: State) -> Bool {
  every settlement: Text {
    every id: Text {
      if before.sheets.row((settlement, id)) is some(was)
          and after.sheets.row((settlement, id)) is some(now) {
        now.commits == was.commits or has_saved_report(before, after, settlement, id)
      }
    }
  }
}

pub spec fn has_under_way(state: State, settlement: Text, id: Text) -> Bool {
  state.sheets.row((settlement, id)) is some(sheet) and sheet.is_under_way()
}

pub spec fn has_one_sheet_at_a_time(state: State) -> Bool {
  every settlement: Text {
    every one: Text {
      every other: Text {
        if has_under_way(state, settlement, one) and has_under_way(state, settlement, other) {
          one == other
        }
      }
    }
  }
}

// Whether the saved data has this as the last sheet to be approved in its settlement.
// `each_approval_is_last` and `only_approvals_change_the_last` say that the data is right.
pub spec fn was_approved_last(state: State, settlement: Text, id: Text) -> Bool {
  sheet = state.sheets.row((settlement, id)) else return false
  if sheet.approved is none { return false }
  if any other: Text { has_under_way(state, settlement, other) } { return sheet.is_under_way() }
  if state.last_approved.row(settlement) is some(last) { return last == id }
  has_latest_time(state, settlement, id)
}

pub spec fn has_latest_time(state: State, settlement: Text, id: Text) -> Bool {
  approved = state.sheets.row((settlement, id))?.approved else return false
  every other: Text {
    if other != id and state.sheets.row((settlement, other))?.approved is some(earlier) {
      earlier.at < approved.at
    }
  }
}

spec fn is_newly_approved(before: State, after: State, settlement: Text, id: Text) -> Bool {
  before.sheets.row((settlement, id))?.approved is none
    and after.sheets.row((settlement, id))?.approved is not none
}

// A sheet that's approved becomes its settlement's last, in place of any other.
pub spec fn each_approval_is_last(before: State, after: State) -> Bool {
  every settlement: Text {
    every id: Text {
      if is_newly_approved(before, after, settlement, id) {
        every other: Text { was_approved_last(after, settlement, other) == (other == id) }
      }
    }
  }
}

// Nothing else ends a sheet's turn as the last, or gives it another.
pub spec fn only_approvals_change_the_last(before: State, after: State) -> Bool {
  every settlement: Text {
    every id: Text {
      was_approved_last(after, settlement, id) == was_approved_last(before, settlement, id)
        or any other: Text { is_newly_approved(before, after, settlement, other) }
    }
  }
}

// Whether each sheet that's under way has steps that can all be done on the saved network.
pub spec fn can_finish(state: State) -> Bool {
  every settlement: Text {
    every id: Text {
      if state.sheets.row((settlement, id)) is some(sheet) and sheet.is_under_way() {
        state.networks.row(settlement) is some(network) and can_be_done(network, sheet.remaining)
      }
    }
  }
}

pub proof fn a_new_server_is_in_order() {
  claim has_one_sheet_at_a_time(State {}) and can_finish(State {})
}
