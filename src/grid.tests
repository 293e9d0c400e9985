import sim
import ./line { split_into_lines }
import ./model
import ./samples { Sketch, any_village, hourly_loads, volt }
import ./village { Connection }

fn Grid.worst_dip_with(edit self, member: Member, phase: Phase) -> Dip {
  dip_of(@worst_with(member, phase))
}

// Tries the first applicant.
fn worst_dip(sketch: Sketch, phase: Phase) -> Dip {
  village = sketch.village()
  line = split_into_lines(village).first_where(each => not each.waiting.is_empty())
    else panic("one waits")
  var grid = Grid.new(village, line)
  grid.worst_dip_with(line.waiting[0], phase)
}

test "an applicant near the plant lowers a customer further out, on that phase alone" {
  sketch = Sketch { customers: "Ada,far,A,home\n", waiting: "Bola,near,home\n" }
  expect worst_dip(sketch, :a) == Dip { customer: 0, hour: 1, drop: 12 * volt }
  expect worst_dip(sketch, :b) == Dip { customer: 1, hour: 1, drop: 4 * volt }
}

test "a neighbor's worst hour doesn't count if the applicant draws nothing then" {
  sketch = Sketch { customers: "Mill,far,A,mill\n", waiting: "Bola,near,lamp\n" }
  expect worst_dip(sketch, :a) == Dip { customer: 1, hour: 0, drop: 6 * volt }
}

test "a customer on another line out of the plant doesn't count" {
  sketch = Sketch { customers: "Ada,far,A,home\n", waiting: "Bola,side,lamp\n" }
  expect worst_dip(sketch, :a) == Dip { customer: 1, hour: 1, drop: volt }
}

test "a tie between two neighbors names the one who's listed first" {
  sketch = Sketch {
    wires: "plant,fork,100,thin\nfork,left,100,thin\nfork,right,100,thin\n",
    customers: each("Ada,left,A,lamp\nBola,right,A,lamp\n", "Ada,right,A,lamp\nBola,left,A,lamp\n"),
    waiting: "Chidi,fork,lamp\n",
  }

  expect worst_dip(sketch, :a) == Dip { customer: 0, hour: 1, drop: 4 * volt }
}

test "the worst dips are those of the model" (size: u8) {
  village = any_village(size)
  var connected = copy village.connected
  for line in split_into_lines(village) {
    var grid = Grid.new(village, line), members = copy line.connected
    for member in line.waiting {
      connection = Connection { customer: member.customer, phase: sim.one_of(Phase.all) }
      worst = model.worst_dip(village, connected, connection)
      expect grid.floor(member, connection.phase, Int.max_value()) <= worst.drop
      limit = worst.drop - Sim.below(2)
      if Sim.below(2) == 0 {
        expect grid.worst_dip_within(member, connection.phase, limit)
          == if limit == worst.drop { worst } else { none }
      }

      expect grid.worst_dip_with(member, connection.phase) == worst
      grid.connect(member, connection.phase)
      connected.push(connection)
      members.push((member, connection.phase))
    }

    by_hour = List.filled_by(village.hours.size, hour => model.drops(village, connected, hour))
    for (member, phase) in members {
      index = connected.find(Connection { customer: member.customer, phase }) else panic("it's on")
      dip = grid.worst_dip_of(member, phase, -1) else panic("no drop is negative")
      expect by_hour.find_max_by(drops => drops[index]) == dip.hour
      expect by_hour[dip.hour][index] == dip.drop
      expect grid.worst_dip_of(member, phase, dip.drop - 1) == dip
      expect grid.worst_dip_of(member, phase, dip.drop) is none
    }
  }
}

test "the worst dips with an upgrade are those of the model on the restrung wires" (size: u8) {
  village = any_village(size)
  line = split_into_lines(village)[1]
  var grid = Grid.new(village, line)
  for _ in 0..3 {
    wire = sim.one_of(line.spans)
    microohms = i32(line.network.wires[wire.pole].microohms / sim.one_of([2, 5]))
    grid.restring(wire.pole, microohms)
    var restrung = copy village, connected = copy village.connected
    restrung.wiring.network.wires[village.wiring.spans[wire.span].pole].microohms = microohms
    for member in line.waiting.first_items(5) {
      connection = Connection { customer: member.customer, phase: sim.one_of(Phase.all) }
      expect grid.worst_dip_with(member, connection.phase)
        == model.worst_dip(restrung, connected, connection)
      grid.connect(member, connection.phase)
      connected.push(connection)
    }
  }
}

test "a customer nearer the plant ties with an idle one beyond, and is named if listed first" {
  sketch = Sketch {
    wires: "plant,fork,100,thin\nfork,near,100,thin\nnear,far,100,thin\n",
    customers: "Ada,near,A,home\nBola,far,A,none\n",
    waiting: "Chidi,fork,lamp\n",
  }

  expect worst_dip(sketch, :a) == Dip { customer: 0, hour: 1, drop: 9 * volt }
}

test "of hours that tie in different blocks, the earliest is named" {
  loads = hourly_loads("shop", 200, hour => if hour is 23 | 48 { "400" } else { "200" })
  sketch = Sketch { loads, customers: "Ada,far,A,shop\n", waiting: "Bola,near,shop\n" }
  expect worst_dip(sketch, :a) == Dip { customer: 0, hour: 23, drop: 6 * volt }

  village = sketch.village()
  line = split_into_lines(village)[1]
  var grid = Grid.new(village, line)
  expect grid.worst_dip_of(line.connected[0].0, :a, 0)?.hour == 23
}
