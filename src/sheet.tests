import ./lines { outages }
import ./network { Subscriber }
import ./village { by, cutover, village }

fn toms_sheet(steps: [Step]) -> Sheet { Sheet("Cutover", by("tom"), steps) }

test "a sheet is approved once, by someone else, and only if it passes" {
  network = village()
  var unfinished = toms_sheet(cutover()[..7]), sheet = toms_sheet(cutover())
  expect unfinished.approve(network, by("pia")) fails :check_failed
  expect sheet.approve(network, by("tom")) fails :own_sheet
  expect unfinished.status(network) == :proposed and sheet.status(network) == :proposed

  sheet.approve(network, by("pia"))
  expect sheet.status(network) == :approved
  expect sheet.approve(network, by("per")) fails :already_approved
}

test "an approved sheet is suspended for as long as it would leave someone out" {
  var network = village(), sheet = toms_sheet(cutover())
  sheet.approve(network, by("pia"))

  network.mark_faulty(("old", 1))  // The plan takes Ane off this pair.
  expect sheet.status(network) == :approved
  network.mark_faulty(("new", 1))
  expect sheet.status(network) == :suspended
  network.mark_repaired(("new", 1))
  expect sheet.status(network) == :approved
  network.add_subscriber("cai", Subscriber { port: 3, cabinet: "hill" })
  expect sheet.status(network) == :suspended
}

fn approved_cutover() -> Sheet {
  var sheet = toms_sheet(cutover())
  sheet.approve(village(), by("pia"))
  sheet
}

fn Sheet.report(edit self, edit network: Network, numbers: [Int]) {
  @commit(edit network, Set.of(numbers), by("tom"))
}

test "a partial commit leaves the rest, and cuts off only the line that's half moved" {
  var network = village(), sheet = approved_cutover()
  sheet.report(edit network, [4, 3, 2, 1, 7])
  expect sheet.remaining.map(step => step.number) == [5, 6, 8]
  expect outages(network).map(line => line.subscriber) == ["bo"]
  expect sheet.status(network) == :approved

  sheet.report(edit network, [5, 6, 7, 8])
  sheet.report(edit network, [5, 6, 7, 8])
  expect sheet.commits.map(commit => commit.steps.size) == [5, 3]
  expect sheet.status(network) == :finished and outages(network) == []
}

test "a report is refused whole" {
  var network = village(), sheet = approved_cutover(), proposed = toms_sheet(cutover())
  expect proposed.report(edit network, [1]) fails :not_approved
  expect sheet.report(edit network, [1, 9]) fails :no_such_step(9)
  expect sheet.report(edit network, [1, 0]) fails :no_such_step(0)
  expect sheet.report(edit network, [1, 2, 4]) fails :out_of_order(Conflict {
    step: 4,
    reason: :end_in_use,
  })

  expect network == village() and sheet == approved_cutover()
}

test "work is still recorded while its sheet is suspended" {
  var network = village(), sheet = approved_cutover()
  network.mark_faulty(("new", 1))
  sheet.report(edit network, [1, 2, 3, 4])
  expect outages(network).map(line => (line.subscriber, line.condition)) == [("ane", :faulty_pair)]
}

test "a canceled sheet can't be approved or canceled again, and a finished one can't be canceled" {
  var network = village(), sheet = each(toms_sheet(cutover()), approved_cutover())
  sheet.cancel(by("pia"))
  expect sheet.status(network) == :canceled
  expect sheet.approve(network, by("pia")) fails :canceled
  expect sheet.cancel(by("pia")) fails :canceled

  var finished = approved_cutover()
  finished.report(edit network, [1, 2, 3, 4, 5, 6, 7, 8])
  expect finished.cancel(by("pia")) fails :finished
}

test "a canceled sheet takes reports only if it was approved, and stays canceled" {
  var network = village(), draft = toms_sheet(cutover()), sheet = approved_cutover()
  draft.cancel(by("pia"))
  expect draft.report(edit network, [1]) fails :canceled

  sheet.cancel(by("pia"))
  sheet.report(edit network, [1, 2, 3, 4, 5, 6, 7, 8])
  expect sheet.remaining.is_empty() and sheet.status(network) == :canceled
}
