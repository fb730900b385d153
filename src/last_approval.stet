// Finds the sheet that was approved last in a settlement, also in data from before that was noted.
import ./saved_rules { has_latest_time, was_approved_last }
import ./state { State }

// The id of the one sheet whose reports can change this settlement's wiring.
pub fn last_approved_id(state: State, settlement: Str) -> Text? {
  claim every id: Text {
    if state.sheets.row((settlement, id))?.approved is not none {
      (result == id) == was_approved_last(state, settlement, id)
    }
  }

  if state.sheet_under_way(settlement) is some(((_, id), _)) { return id }
  state.last_approved.get(settlement) else last_approved_by_clock(state, settlement)
}

// Older data has only the approvals' times to go by. If the latest are tied, this returns none.
fn last_approved_by_clock(state: State, settlement: Str) -> Text? {
  claim every id: Text { (result == id) == has_latest_time(state, settlement, id) }

  keys = state.sheets.all().under(settlement).reversed().keys()
  prove every key in keys { key.0 == settlement }
  prove every id: Text {
    if state.sheets.row((settlement, id)) is not none { keys.has((settlement, id)) }
  }

  for i, key in keys {
    invariant every earlier in keys[..i] { not has_latest_time(state, settlement, earlier.1) }

    at = approval_time(state, key) else continue
    if not keys.any(
      other => other != key and approval_time(state, other) is some(time) and time >= at
    ) {
      return key.1
    }
  }

  none
}

fn approval_time(state: State, key: (Text, Text)) -> Moment? {
  claim result == state.sheets.row(key)?.approved?.at

  try state.sheets.read(key, sheet => sheet.approved?.at)
}
