// These tests break each rule in rules.stet on purpose. The routes never do, so nothing else
// would notice if a rule were weakened or removed.

import ./network { Cable, Network, Refusal, Subscriber }
import ./sheet { Stamp, Title }
import ./steps { Step }
import ./village { by, cutover, move_line, numbered, village }
import ./wiring { Join }

// Returns whether the rules let someone in this role make this edit.
fn is_allowed(before: State, role: Role, make_edit: fn(edit State)) -> Bool {
  var after = copy before, tx = saved_state.fake_tx(role.name, Moment.epoch(), Int(role))
  make_edit(edit after)
  saved_state.run_rules(before, after, edit tx)
  tx.broken_rule is none
}

fn add_settlement(edit state: State) {
  state.networks.insert("saattut", village() catch why { panic("refused: {why}") })
}

fn edit_network(edit state: State, change: fn(edit Network) fails Refusal) {
  _ = state.networks.update("saattut", change) catch why { panic("refused: {why}") }
}

test "only a planner adds a settlement, and none is removed" {
  var before = State {}
  expect is_allowed(before, :planner, add_settlement)
  expect not is_allowed(before, :technician, add_settlement)

  add_settlement(edit before)
  expect not is_allowed(before, :admin, state => state.networks.remove("saattut"))
}

test "only a planner changes cables or subscribers, or clears a fault" {
  var before = State {}
  add_settlement(edit before)
  edit_network(edit before, network => network.mark_faulty(("old", 1)))

  role = each(Role.technician, :planner)
  change = each("cable", "removal", "subscriber", "repair", "fault")
  allowed = is_allowed(before, role, state => edit_network(edit state, network => match change {
    "cable" => network.add_cable("spare", Cable { from: "ex", to: "hill", pairs: 2 })
    "removal" => network.remove_cable("new")
    "subscriber" => network.add_subscriber("cai", Subscriber { port: 3, cabinet: "hill" })
    "repair" => network.mark_repaired(("old", 1))
    else => network.mark_faulty(("old", 2))
  }))

  expect allowed == (role == :planner or change == "fault")
}

const key: (Text, Text) = ("saattut", "1")

fn stamp_of(role: Role) -> Stamp { by(role.name) }

fn upload(edit state: State) {
  state.sheets.put(key, Sheet("Cutover", stamp_of(:technician), cutover()))
}

test "a sheet is in the name of whoever uploaded it" {
  var before = State {}
  add_settlement(edit before)
  expect is_allowed(before, :technician, upload)
  expect not is_allowed(before, :planner, upload)

  upload(edit before)
  expect not is_allowed(before, :admin, state => {
    state.sheets.put(key, Sheet("Cutover", stamp_of(:admin), cutover()))
  })
}

// Approves the sheet for the village as it first was, whatever the State's network is like.
fn approve(edit state: State) {
  var sheet = state.sheets.get(key) else panic("it's been uploaded")
  sheet.approve(village(), stamp_of(:planner)) catch _ { panic("the cutover suits the village") }
  state.update_sheet(key.0, key.1, sheet)
}

test "only a planner approves a sheet, once, and only if it passes" {
  var before = State {}
  add_settlement(edit before)
  upload(edit before)
  expect is_allowed(before, :planner, approve)
  expect not is_allowed(before, :technician, approve)
  expect not is_allowed(before, :admin, approve)  // It's in someone else's name.

  var faulty = copy before
  edit_network(edit faulty, network => network.mark_faulty(("new", 1)))
  expect not is_allowed(faulty, :planner, approve)

  approve(edit before)
  expect not is_allowed(before, :technician, upload)  // This would erase the approval.
}

fn filler(author: Role, size: Size) -> Sheet {
  step = copy cutover()[0]
  Sheet("Filler", stamp_of(author), List.filled_by(size, i => Step { ..step, number: i + 1 }))
}

// Some sheets that are already saved. The sizes are such that totals often land beside a limit.
table Batch      | count: Size | size: Size {
  one_step       | 1           | 1
  many           | 49          | 1
  nearly_largest | 1           | 19_999
  largest        | 1           | 20_000
}

type Fate = proposed | canceled | approved
data Saved { batch: Batch, fate: Fate, is_own: Bool, is_here: Bool }
type History = List<Saved> where it.size <= 10

test "no upload takes a member's drafts over a limit" (history: History, is_large: Bool) {
  var before = State {}, drafts = List<Int>()
  add_settlement(edit before)
  for i, saved in history {
    author: Role = if saved.is_own { :technician } else { :admin }
    var sheet = filler(author, saved.batch.size)
    if saved.fate == :approved {
      sheet = Sheet("Cutover", stamp_of(author), cutover())
      sheet.approve(village(), stamp_of(:planner))
    }

    if saved.fate != :proposed { sheet.cancel(stamp_of(:planner)) }
    for n in 0..saved.batch.count {
      before.sheets.insert((if saved.is_here { key.0 } else { "other" }, "{i}-{n}"), sheet)
      if saved.is_own and saved.fate != :approved { drafts.push(saved.batch.size) }
    }
  }

  size = if is_large { 20_000 } else { 1 }
  expect is_allowed(before, :technician, state => state.sheets.put(key, filler(:technician, size)))
    == (drafts.size + 1 <= 100 and drafts.sum() + size <= 60_000)
}

test "the drafts of someone who's over a limit can still be approved, canceled or removed" {
  var before = State {}
  add_settlement(edit before)
  upload(edit before)
  (count, size) = each((101, 1), (4, 20_000))
  for n in 0..count {
    before.sheets.insert(("other", "{n}"), filler(:technician, size))
  }

  expect is_allowed(before, :planner, approve) and is_allowed(before, :planner, cancel)
  expect is_allowed(before, :technician, state => state.sheets.remove(key))
  expect not is_allowed(before, :technician, state => {
    state.sheets.put(("saattut", "2"), filler(:technician, 1))
  })
}

// Saves a report of the sheet's first step, or one half of that change.
fn report(edit state: State, saves_network: Bool, saves_sheet: Bool) {
  {
    var network = state.network(key.0), sheet = state.sheet(key.0, key.1)
    sheet.commit(edit network, Set.of([1]), stamp_of(:technician))
    if saves_network { state.networks.put(key.0, network) }
    if saves_sheet { state.sheets.put(key, sheet) }
  } catch _ {
    panic("the sheet is approved")
  }
}

test "wiring changes by just the new commits of the last approved sheet" {
  var before = State {}
  add_settlement(edit before)
  upload(edit before)
  expect not is_allowed(before, :admin, state => {
    edit_network(edit state, network => { expect network.disconnect(cutover()[0].splice()) })
  })

  approve(edit before)
  is_canceled = each(false, true)
  if is_canceled { cancel(edit before) }
  expect is_allowed(before, :technician, state => report(edit state, true, true))
  expect not is_allowed(before, :technician, state => report(edit state, true, false))
  expect not is_allowed(before, :technician, state => report(edit state, false, true))
  if not is_canceled { return }

  var later = sheet_after(cutover(), [])
  if each(false, true) { later.cancel(stamp_of(:planner)) }
  before.sheets.put((key.0, "2"), Sheet("Cutover", stamp_of(:technician), cutover()))
  before.update_sheet(key.0, "2", later)
  expect not is_allowed(before, :technician, state => report(edit state, true, true))
}

test "a settlement's last approval is noted, and never goes back" {
  var before = State {}
  add_settlement(edit before)
  upload(edit before)
  expect not is_allowed(
    before,
    :planner,
    state => state.sheets.put(key, sheet_after(cutover(), [])),
  )
  expect not is_allowed(before, :planner, state => state.last_approved.put(key.0, key.1))

  approve(edit before)
  cancel(edit before)
  expect not is_allowed(before, :admin, state => state.last_approved.remove(key.0))
  before.last_approved.put(key.0, "2")
  expect not is_allowed(before, :admin, state => state.last_approved.put(key.0, key.1))
}

fn cancel(edit state: State) {
  _ = state.sheets.update(key, sheet => sheet.cancel(stamp_of(:planner))) catch _ {
    panic("it's open")
  }
}

test "only a planner cancels a sheet, and that's final" {
  var before = State {}
  add_settlement(edit before)
  upload(edit before)
  expect is_allowed(before, :planner, cancel) and not is_allowed(before, :technician, cancel)

  cancel(edit before)
  expect not is_allowed(before, :admin, upload)  // This would reopen it.
}

test "a sheet is removed only by its author or a planner, and never once it's been approved" {
  var before = State {}
  add_settlement(edit before)
  (author, remover) = (each(Role.technician, :admin), each(Role.technician, :planner, :admin))
  before.sheets.put(key, Sheet("Cutover", stamp_of(author), cutover()))
  is_approved = each(false, true)
  if is_approved { approve(edit before) }
  if is_approved and each(false, true) { report(edit before, true, true) }
  if each(false, true) { cancel(edit before) }

  expect is_allowed(before, remover, state => state.sheets.remove(key))
    == (not is_approved and (remover == author or remover != :technician))
}

// Replaces the sheet with one that has these steps and has had these reports, and leaves the
// network alone. Returns the message of the first rule that's broken.
fn rule_broken_by(before: State, steps: [Step], reports: [List<Int>], sender: Role) -> Text? {
  var after = copy before, tx = saved_state.fake_tx(sender.name, Moment.epoch(), Int(sender))
  after.sheets.put(key, sheet_after(steps, reports))
  saved_state.run_rules(before, after, edit tx)
  tx.broken_rule.map(rule => "{rule.text()}")
}

fn sheet_after(steps: [Step], reports: [List<Int>]) -> Sheet {
  {
    var network = village(), sheet = Sheet("Cutover", stamp_of(:technician), steps)
    sheet.approve(network, stamp_of(:planner))
    for numbers in reports {
      sheet.commit(edit network, Set.of(numbers), stamp_of(:technician))
    }

    sheet
  } catch _ {
    panic("the steps suit the village")
  }
}

test "a sheet keeps its steps, commits and amendments, and a new commit is in the sender's name" {
  var before = State {}
  add_settlement(edit before)
  before.sheets.put(key, sheet_after(cutover(), [[1], [5]]))
  other_steps = numbered(move_line("ane", 1, 3) + move_line("bo", 2, 2))

  // A commit that's added properly only breaks the later rule, that the wiring has to change too.
  expect rule_broken_by(before, cutover(), [[1], [5]], :technician) is none
  expect rule_broken_by(before, cutover(), [[1], [5], [3]], :technician) is some(rule)
    and rule.contains("wiring changes")

  for refusal in [
    rule_broken_by(before, cutover(), [[1]], :technician),
    rule_broken_by(before, cutover(), [[1, 5]], :technician),
    rule_broken_by(before, cutover(), [[5], [1], [3]], :technician),
    rule_broken_by(before, cutover(), [[1], [5], [3]], :planner),
    rule_broken_by(before, other_steps, [[1], [5]], :technician),
    rule_broken_by(before, other_steps, [[1], [5], [3]], :technician),
  ] {
    expect refusal is some(rule) and rule.contains("keeps its steps")
  }
}

test "the sheet under way can always be finished" {
  var before = State {}
  add_settlement(edit before)
  upload(edit before)
  is_approved = each(false, true)
  if is_approved { approve(edit before) }
  removes_cable = each(false, true)
  allowed = is_allowed(before, :planner, state => edit_network(edit state, network => {
    if not removes_cable { return network.remove_subscriber("ane") }
    network.remove_cable("new")
  }))

  expect allowed == not is_approved
}

// Proposes to move Ane to the new cable's pair 3, where the cutover has pair 1.
fn propose(edit state: State, author: Role, reason: Title = "Spare") {
  moved = move_line("ane", 1, 3)
  add = numbered([moved[1], moved[3]]).map(step => Step { ..step, number: step.number + 8 })
  var sheet = state.sheets.get(key) else panic("it's been uploaded")
  sheet.propose("spare", reason, stamp_of(author), Set.of([2, 4]), add) catch _ {
    panic("the sheet is under way")
  }

  state.update_sheet(key.0, key.1, sheet)
}

fn with_sheet_under_way() -> State {
  var state = State {}
  add_settlement(edit state)
  upload(edit state)
  approve(edit state)
  state
}

test "an amendment is in the name of whoever proposed it, and isn't edited while it waits" {
  var before = with_sheet_under_way()
  expect is_allowed(before, :technician, state => propose(edit state, :technician))
  expect not is_allowed(before, :admin, state => propose(edit state, :technician))

  unamended = before.sheet(key.0, key.1)
  propose(edit before, :admin)
  expect not is_allowed(before, :admin, state => {
    state.sheets.put(key, unamended)
    propose(edit state, :admin, "Another reason")
  })
}

test "until its sheet is finished, only its author or a planner ends an amendment's wait" {
  var before = with_sheet_under_way()
  unamended = before.sheet(key.0, key.1)
  (author, member) = (each(Role.technician, :admin), each(Role.technician, :planner, :admin))
  propose(edit before, author)
  expect is_allowed(before, member, state => state.sheets.put(key, unamended))
    == (member == author or member != :technician)
}

// Approves the amendment for the village as it first was, whatever the State's network is like.
fn approve_amendment(edit state: State, planner: Role) {
  var sheet = state.sheets.get(key) else panic("it's been uploaded")
  sheet.approve_amendment(village(), "spare", stamp_of(planner)) catch _ {
    panic("the amendment suits the village")
  }

  state.update_sheet(key.0, key.1, sheet)
}

test "only a planner approves an amendment, never their own, and only if the sheet then passes" {
  var before = with_sheet_under_way()
  propose(edit before, :admin)
  expect is_allowed(before, :planner, state => approve_amendment(edit state, :planner))
  expect not is_allowed(before, :planner, state => approve_amendment(edit state, :technician))
  expect not is_allowed(before, :technician, state => approve_amendment(edit state, :technician))
  expect not is_allowed(before, :admin, state => approve_amendment(edit state, :planner))

  edit_network(edit before, network => network.mark_faulty(("new", 3)))
  expect not is_allowed(before, :planner, state => approve_amendment(edit state, :planner))
}

test "only the amendment that was waiting takes effect, for good, and it changes no wiring" {
  var before = with_sheet_under_way()
  unamended = before.sheet(key.0, key.1)
  expect not is_allowed(before, :planner, state => {
    propose(edit state, :technician)
    approve_amendment(edit state, :planner)
  })

  propose(edit before, :technician)
  expect not is_allowed(before, :planner, state => {
    approve_amendment(edit state, :planner)
    edit_network(edit state, network => {
      expect network.connect(Join { at: "ex", a: :port(9), b: :pair("new", 4) }) succeeds
    })
  })

  approve_amendment(edit before, :planner)
  expect not is_allowed(before, :planner, state => state.sheets.put(key, unamended))
}

test "a sheet that's under way in older data can be amended, and is still the last approved" {
  var state = with_sheet_under_way()
  state.last_approved.remove(key.0)
  expect is_allowed(state, :technician, edited => propose(edit edited, :technician))
  propose(edit state, :technician)
  expect is_allowed(state, :planner, edited => approve_amendment(edit edited, :planner))
  approve_amendment(edit state, :planner)
  expect state.last_approved.get(key.0) == key.1
}
