import ./samples { forked }

test "a load lowers the voltage of everyone who shares a wire with it" {
  expect forked().walk([Draw { pole: 2, milliamps: 5 }]) == [0, 500, 600, 500, 0]
}

test "currents add up in the wires that they share" {
  draws = [
    Draw { pole: 2, milliamps: 5 },
    Draw { pole: 3, milliamps: 10 },
    Draw { pole: 3, milliamps: 1 },
    Draw { pole: 4, milliamps: 2 },
  ]

  expect forked().walk(draws) == [0, 1600, 1700, 1633, 14]
}

test "a load at the plant lowers nothing" {
  expect forked().walk([Draw { pole: plant, milliamps: 9 }]) == [0, 0, 0, 0, 0]
}

test "the longest route and the largest current fit" {
  var network = Network.new()
  pole = network.extend(Wire { from: plant, microohms: max_route_microohms })
  expect network.walk([Draw { pole, milliamps: max_total_milliamps }])
    == [0, 4_000_000_000_000_000_000]
}

test "the poles beyond a fork are those that it feeds" {
  expect forked().poles_beyond(1) == [false, true, true, true, false]
  expect forked().poles_beyond(2) == [false, false, true, false, false]
}
