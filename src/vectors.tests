import sim
import ./network { max_route_microohms, max_total_milliamps }

test "the largest product keeps all of its bits" {
  currents: Tile = [max_total_milliamps; lanes]
  var drops = [0; lanes]
  add_product(edit drops, max_route_microohms, currents)
  expect drops == [4_000_000_000_000_000_000; lanes]

  subtract_product(edit drops, max_route_microohms, currents)
  expect drops == [0; lanes]
}

test "the vector loop agrees with exact arithmetic" (resistances: List<Microohms>) {
  var drops = [0; lanes], exact = [0; lanes]
  for microohms in resistances {
    var currents: Tile = [0; lanes]
    for k in 0..lanes {
      currents[k] = u32(Sim.below(1 << 20))
      exact[k] += Int(microohms) * currents[k]
    }

    add_product(edit drops, microohms, currents)
  }

  expect drops == exact
  expect largest(drops) == exact.max()
}

test "hours are picked out by their bits" {
  var drops = [3; lanes], currents: Tile = [0; lanes]
  (drops[1], drops[31], currents[2]) = (9, 4, 1)
  expect largest(drops) == 9 and reaching(drops, 4) == 0x8000_0002 and flowing(currents) == 4
}
