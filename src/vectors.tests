import sim
import ./network { max_route_microohms, max_total_milliamps }

test "products are added, in whole tiles and in the hours left over" {
  hours = each(0, 1, 31, 32, 33, 64, 100, 8760)
  rising: List<Milliamps> = List.filled_by(hours, hour => Milliamps(hour))
  steady: List<Milliamps> = List.filled(hours, 7)
  var row = List.filled(hours, 1000)
  add_products(edit row, [
    Term { microohms: 5, milliamps: rising },
    Term { microohms: -3, milliamps: steady },
  ])

  expect row == List.filled_by(hours, hour => 1000 + 5 * hour - 21)
}

test "the largest product keeps all of its bits" {
  milliamps: List<Milliamps> = List.filled(40, max_total_milliamps)
  var row = List.filled(40, 0)
  add_products(edit row, [Term { microohms: max_route_microohms, milliamps }])
  expect row == List.filled(40, 4_000_000_000_000_000_000)

  add_products(edit row, [Term { microohms: -max_route_microohms, milliamps }])
  expect row == List.filled(40, 0)
}

test "the vector loop agrees with the plain one" (hours: u8, resistances: List<i32>) {
  var currents = List<List<Milliamps>>()
  for _ in resistances {
    currents.push(List.filled_by(hours, _ => Milliamps(Sim.below(1 << 20))))
  }

  terms = List.filled_by(resistances.size, i => Term {
    microohms: resistances[i],
    milliamps: currents[i],
  })

  var fast = List.filled_by(hours, hour => hour << 33), plain = copy fast
  add_products(edit fast, terms)
  plain_add_products(edit plain, terms)
  expect fast == plain
}

expect largest([3, 9, 4]) == 9
expect largest_while_drawing([3, 9, 4], [1, 0, 1]) == 4
expect largest_while_drawing([3, 9, 4], [0, 0, 0]) == 0
