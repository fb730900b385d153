import ./network { Subscriber }
import ./village { cutover, village }

fn by(name: Str) -> Stamp { Stamp { member_id: name, name, at: Moment.epoch() } }

fn toms_sheet(steps: [Step]) -> Sheet { Sheet("Cutover", by("tom"), steps) }

test "a sheet is approved once, by someone else, and only if it passes" {
  network = village()
  var unfinished = toms_sheet(cutover()[..7]), sheet = toms_sheet(cutover())
  expect unfinished.approve(network, by("pia")) fails :check_failed
  expect sheet.approve(network, by("tom")) fails :own_sheet
  expect unfinished.status(network) == :proposed and sheet.status(network) == :proposed

  sheet.approve(network, by("pia"))
  expect sheet.status(network) == :approved
  expect sheet.approve(network, by("per")) fails :already_approved
}

test "an approved sheet is suspended for as long as it would leave someone out" {
  var network = village(), sheet = toms_sheet(cutover())
  sheet.approve(network, by("pia"))

  network.mark_faulty(("old", 1))  // The plan takes Ane off this pair.
  expect sheet.status(network) == :approved
  network.mark_faulty(("new", 1))
  expect sheet.status(network) == :suspended
  network.mark_repaired(("new", 1))
  expect sheet.status(network) == :approved
  network.add_subscriber("cai", Subscriber { port: 3, cabinet: "hill" })
  expect sheet.status(network) == :suspended
}
