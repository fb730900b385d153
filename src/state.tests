// These tests break each rule in `State.rules` on purpose. The routes never do, so nothing else
// would notice if a rule were weakened or removed.

// Returns whether the rules let someone in this role make this edit.
fn is_allowed(before: State, role: Role, make_edit: fn(edit State)) -> Bool {
  var after = copy before, tx = saved_state.fake_tx(role.name, Moment.epoch(), Int(role))
  make_edit(edit after)
  saved_state.run_rules(before, after, edit tx)
  tx.broken_rule is none
}

fn add_settlement(edit state: State) { state.networks.insert("saattut", Network("ex")) }

test "only a planner adds a settlement, and none is removed" {
  var before = State {}
  expect is_allowed(before, :planner, add_settlement)
  expect not is_allowed(before, :technician, add_settlement)

  add_settlement(edit before)
  expect not is_allowed(before, :admin, state => state.networks.remove("saattut"))
}
