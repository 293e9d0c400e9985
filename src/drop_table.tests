import sim
import ./network { Draw }
import ./samples { any_network }
import ./shared_resistance { SharedResistance }

// Up to 40 customers and 80 hours is more than two batches, and more than two tiles.
test "every drop equals the plain walk" (size: u8) {
  network = any_network(size % 12)
  resistance = SharedResistance.of(network)
  hour_count = 1 + Sim.below(80)
  var table = DropTable.new(network.pole_count(), hour_count)
  var draws = List.filled(hour_count, List<Draw>())
  for _ in 0..Sim.below(41) {
    pole = Sim.below(network.pole_count())
    milliamps: List<Milliamps> = List.filled_by(hour_count, _ => Milliamps(Sim.below(50_000)))
    for hour in 0..hour_count { draws[hour].push(Draw { pole, milliamps: milliamps[hour] }) }

    change = Change.new(resistance.row(pole).map(shared => i32(shared)), milliamps)
    foreseen = table.row_with(pole, change)
    table.add(change)
    expect table.row(pole) == foreseen
  }

  walked = draws.map(in_hour => network.walk(in_hour))
  for pole in 0..network.pole_count() {
    expect table.row(pole) == walked.map(drops => drops[pole])
    for hour, drops in walked {
      expect table.at(pole, hour) == drops[pole]
      expect drops[pole] <= table.ceiling(pole)
    }
  }
}

test "a change to a copy leaves the original alone" {
  var table = DropTable.new(1, 2)
  table.add(Change.new([10], [1, 3]))
  table.settle()

  var trial = copy table
  trial.add(Change.new([-4], [1, 3]))
  expect trial.row(0) == [6, 18] and trial.ceiling(0) == 30
  trial.settle()
  expect trial.row(0) == [6, 18] and trial.ceiling(0) == 18
  expect table.row(0) == [10, 30]
}
