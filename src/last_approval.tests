import ./sheet { Sheet, Stamp }
import ./village { by, cutover, village }

// Data from before `last_approved` was kept. The sheets have the ids "0", "1" and so on, and were
// approved at these seconds, or never. They're all canceled but for `under_way`.
fn older_data(approvals: [Int?], under_way: Int? = none) -> State {
  var state = State {}
  for i, second in approvals {
    var sheet = Sheet("Cutover", by("tom"), cutover())
    if second is some(at) {
      sheet.approve(village(), Stamp { ..by("pia"), at: Moment.from_seconds(at) })
    }

    if under_way != i { sheet.cancel(by("pia")) }
    state.sheets.insert(("saattut", "{i}"), sheet)
  }

  state
}

test "in older data, the last approval is the one with the latest time" {
  expect last_approved_id(older_data([5, 9, none, 7]), "saattut") == "1"
  expect last_approved_id(older_data([5, 5, 9]), "saattut") == "2"
  expect last_approved_id(older_data([5, 9, 9]), "saattut") is none
  expect last_approved_id(older_data([none]), "saattut") is none
  expect last_approved_id(older_data([5]), "saat") is none
}

test "in older data, a sheet that's under way was approved last, even if the clock went back" {
  var state = older_data([9, 5], under_way: 1), sheet = state.sheet("saattut", "1")
  expect last_approved_id(state, "saattut") == "1"
  sheet.cancel(by("pia"))
  state.update_sheet("saattut", "1", sheet)
  expect last_approved_id(state, "saattut") == "1"
}
