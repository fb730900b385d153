test "a cable needs a new name and two different cabinets" {
  var network = Network("ex")
  network.add_cable("old", Cable { from: "ex", to: "hill", pairs: 10 })
  expect network.add_cable("old", Cable { from: "ex", to: "quay", pairs: 5 }) fails :name_taken
  expect network.add_cable("new", Cable { from: "ex", to: "ex", pairs: 5 }) fails :same_cabinet
  expect network.cables.keys() == ["old"] and network.pair_count == 10
}

test "a settlement holds 50,000 pairs" {
  var network = Network("ex")
  for i in 0..25 {
    network.add_cable("c{i}", Cable { from: "ex", to: "hill", pairs: 2_000 })
  }

  expect network.add_cable("x", Cable { from: "ex", to: "hill", pairs: 1 }) fails :too_many_pairs
}

test "a cable that's removed takes its faults and its pairs, and leaves the others in order" {
  var network = Network("ex")
  for name in ["a", "b", "c", "d"] {
    network.add_cable(name, Cable { from: "ex", to: "hill", pairs: 10 })
    network.mark_faulty((name, 10))
  }

  network.remove_cable("b")
  expect network.cables.keys() == ["a", "c", "d"] and network.pair_count == 30
  expect network.remove_cable("b") fails :no_such_cable
  expect network.mark_faulty(("b", 1)) fails :no_such_pair

  network.add_cable("b", Cable { from: "hill", to: "quay", pairs: 12 })
  expect network.faults.keys() == [("a", 10), ("c", 10), ("d", 10)]
}

test "a cable in use is refused with its lowest joined pair, at its `from` cabinet if in both" {
  var network = Network("ex")
  for name in ["old", "new"] {
    network.add_cable(name, Cable { from: "quay", to: "hill", pairs: 10 })
  }

  // Each of these comes before those that were joined earlier.
  for (number, at) in [(10, "hill"), (10, "quay"), (2, "quay"), (1, "hill"), (1, "quay")] {
    network.connect(Join { at, a: :pair("new", 11 - number), b: :pair("old", number) })
    before = copy network
    network.remove_cable("old") catch why { expect why == :cable_in_use(number, at) }
    expect network == before
  }

  expect network.remove_cable("new") fails :cable_in_use(1, "quay")
}

test "a subscriber needs a new name and a port of their own" {
  var network = Network("ex")
  network.add_subscriber("ane", Subscriber { port: 1, cabinet: "hill" })
  expect network.add_subscriber("ane", Subscriber { port: 2, cabinet: "hill" }) fails :name_taken
  expect network.add_subscriber("bo", Subscriber { port: 1, cabinet: "hill" }) fails :port_taken
}

test "a wire can only be joined in a cabinet where it ends" {
  var network = Network("ex")
  network.add_cable("old", Cable { from: "ex", to: "hill", pairs: 10 })
  network.add_subscriber("ane", Subscriber { port: 1, cabinet: "quay" })
  for wire in [Wire.port(1), :pair("old", 11), :pair("new", 1), :house("ane"), :house("bo")] {
    expect network.connect(Join { at: "hill", a: :pair("old", 10), b: wire }) fails :no_such_end
  }

  expect network.connect(Join {
    at: "quay",
    a: :pair("old", 1),
    b: :house("ane"),
  }) fails :no_such_end

  expect network.connect(Join { at: "ex", a: :port(1), b: :port(1) }) fails :same_end
  network.connect(Join { at: "ex", a: :port(1), b: :pair("old", 10) })
  expect network.connect(Join { at: "ex", a: :port(2), b: :pair("old", 10) }) fails :end_in_use
}

test "a subscriber who's removed frees their name and their port, and keeps their joins" {
  var network = Network("ex")
  network.add_subscriber("ane", Subscriber { port: 1, cabinet: "ex" })
  network.connect(Join { at: "ex", a: :port(1), b: :house("ane") })
  network.remove_subscriber("ane")
  expect network.remove_subscriber("ane") fails :no_such_subscriber
  network.add_subscriber("bo", Subscriber { port: 1, cabinet: "hill" })
  network.add_subscriber("ane", Subscriber { port: 2, cabinet: "ex" })
  expect network.wiring.joins().size == 1
}
