test "an end that's in use takes no second join, from either side" {
  var wiring = Wiring()
  first = Join { at: "ex", a: :port(1), b: :pair("old", 1) }
  expect wiring.connect(first)
  expect not wiring.connect(Join { at: "ex", a: :port(1), b: :pair("old", 2) })
  expect not wiring.connect(Join { at: "ex", a: :port(2), b: :pair("old", 1) })
  expect not wiring.connect(Join { at: "ex", a: :port(2), b: :port(2) })
  expect wiring.joins() == [first]
}

test "a pair's two ends are joined separately" {
  var wiring = Wiring()
  expect wiring.connect(Join { at: "ex", a: :port(1), b: :pair("old", 1) })
  expect wiring.connect(Join { at: "hill", a: :pair("old", 1), b: :house("ane") })
  expect wiring.joins().size == 2
}
