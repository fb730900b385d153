import ./network { Cable }
import ./wiring { Join, Wire }

// A feeder runs from the exchange to the hill, and a branch from the quay back to the hill.
fn network_with(joins: [(Name, Wire, Wire)]) -> Network {
  var network = Network("ex")
  network.add_cable("feeder", Cable { from: "ex", to: "hill", pairs: 4 })
  network.add_cable("branch", Cable { from: "quay", to: "hill", pairs: 4 })
  network.add_subscriber("ane", Subscriber { port: 1, cabinet: "quay" })
  network.add_subscriber("bo", Subscriber { port: 2, cabinet: "hill" })
  for (at, a, b) in joins { network.connect(Join { at, a, b }) }
  network
}

fn ane_s_line(network: Network) -> Line { trace_line(network, "ane", network.subscribers["ane"]) }

const to_the_quay: List<(Name, Wire, Wire)> = [
  ("ex", :port(1), :pair("feeder", 3)),
  ("hill", :pair("branch", 2), :pair("feeder", 3)),
]

test "a line is traced through each cabinet, whichever way its cables were entered" {
  network = network_with(to_the_quay + [("quay", :pair("branch", 2), :house("ane"))])
  line = ane_s_line(network)
  expect line.condition == :working and line.path == [("feeder", 3), ("branch", 2)]
  expect outages(network).map(each => each.subscriber) == ["bo"]
}

test "a dead end says where the line stops" {
  line = ane_s_line(network_with(to_the_quay))
  expect line.condition == :dead_end and line.ends == End { at: "quay", wire: :pair("branch", 2) }
  expect ane_s_line(network_with([])).ends == End { at: "ex", wire: :port(1) }
}

test "a line that arrives at another house or port is crossed" {
  to_bo =
    network_with([("ex", :port(1), :pair("feeder", 1)), ("hill", :pair("feeder", 1), :house("bo"))])
  expect ane_s_line(to_bo).condition == :crossed and ane_s_line(to_bo).ends.wire == :house("bo")
  expect outages(to_bo).map(line => line.condition) == [:crossed, :dead_end]

  looped = network_with([
    ("ex", :port(1), :pair("feeder", 1)),
    ("hill", :pair("feeder", 1), :pair("feeder", 2)),
    ("ex", :pair("feeder", 2), :port(2)),
  ])
  expect outages(looped).map(line => line.condition) == [:crossed, :crossed]
}

test "a faulty pair anywhere on the path is found, and one beside it is ignored" {
  var network = network_with(to_the_quay + [("quay", :pair("branch", 2), :house("ane"))])
  network.mark_faulty(("feeder", 2))
  expect ane_s_line(network).condition == :working

  pair: Pair = each(("feeder", 3), ("branch", 2))
  network.mark_faulty(pair)
  expect ane_s_line(network).condition == :faulty_pair
    and ane_s_line(network).faulty_pairs == [pair]
}
