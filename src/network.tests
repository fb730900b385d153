test "a cable needs a new name and two different cabinets" {
  var network = Network("ex")
  network.add_cable("old", Cable { from: "ex", to: "hill", pairs: 10 })
  expect network.add_cable("old", Cable { from: "ex", to: "quay", pairs: 5 }) fails :name_taken
  expect network.add_cable("new", Cable { from: "ex", to: "ex", pairs: 5 }) fails :same_cabinet
  expect network.cables.keys() == ["old"] and network.pair_count == 10
}

test "a settlement holds 50,000 pairs" {
  var network = Network("ex")
  for i in 0..25 {
    network.add_cable("c{i}", Cable { from: "ex", to: "hill", pairs: 2_000 })
  }

  expect network.add_cable("x", Cable { from: "ex", to: "hill", pairs: 1 }) fails :too_many_pairs
}
