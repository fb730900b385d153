import ./lines { Condition }
import ./village { cutover, move_line, numbered, village }

fn conditions(steps: [Step]) -> List<(Text, Condition)> {
  found = check_steps(village(), steps)
  expect found.conflicts == [] and found.passes == found.outages.is_empty()
  found.outages.map(line => ("{line.subscriber}", line.condition))
}

test "a whole cutover passes, in whatever order it's listed" {
  expect conditions(cutover()) == []
  expect conditions(cutover().reversed()) == []
}

test "a forgotten join is a dead end" { expect conditions(cutover()[..7]) == [("bo", :dead_end)] }

test "two houses on each other's pairs are crossed" {
  var steps = cutover()
  steps[3].b = :pair("new", 2)
  steps[7].b = :pair("new", 1)
  expect conditions(steps) == [("ane", :crossed), ("bo", :crossed)]
}

test "a plan can't move a line onto a faulty pair, or leave one there" {
  var network = village()
  network.mark_faulty(each(("new", 1), ("old", 2)))
  found = check_steps(network, numbered(move_line("ane", 1, 1)))
  expect not found.passes and found.outages.map(line => line.condition) == [:faulty_pair]
}

test "every step that can't be done is reported, even if nobody would lose service" {
  found = check_steps(
    village(),
    numbered([
      (:disconnect, "ex", :port(1), :pair("old", 2)),
      (:join, "ex", :port(1), :pair("new", 1)),
      (:join, "ex", :port(9), :pair("new", 5)),
      (:join, "ex", :port(9), :pair("new", 4)),
      (:join, "ex", :port(9), :pair("new", 3)),
    ]),
  )

  expect not found.passes and found.outages == []
  expect found.conflicts.map(conflict => (conflict.step, conflict.reason))
    == [(1, :not_joined), (2, :end_in_use), (3, :no_such_end), (5, :end_in_use)]
}
