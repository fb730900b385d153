import ./steps { Step }
import ./village { by, cutover, village }

test "the count of entries follows a sheet through its reports and amendments" {
  key: (Text, Text) = ("saattut", "1")
  var state = State {}, network = village()
  state.networks.insert("saattut", network)
  in_village = 10 + network.cables.size + 2 + 2 * 4 + network.faults.size
  expect entry_count(state) == in_village

  (technician, planner) = (by("tom"), by("pia"))
  var sheet = Sheet("Cutover", technician, cutover())
  sheet.approve(network, planner)
  sheet.commit(edit network, Set.of([1]), technician)
  state.sheets.put(key, sheet)
  expect entry_count(state) == in_village + 10 + 8

  add = List.filled_by(1, _ => Step { ..cutover()[7], number: 9 })
  sheet.propose("a", "The same again", technician, Set.of([8]), add)
  state.sheets.put(key, sheet)
  expect entry_count(state) == in_village + 10 + 8 + 10 + 2

  sheet.approve_amendment(network, "a", planner)
  state.sheets.put(key, sheet)
  expect state.networks.update("saattut", saved => saved.mark_faulty(("old", 1)))
  expect entry_count(state) == in_village + 1 + 10 + 9 + 10 + 2
}
