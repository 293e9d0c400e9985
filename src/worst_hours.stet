// Finds the hour in which each of some customers is lowest, whether or not that's too low.
import parallel
import ./by_line { line_gives_every_hour, line_of, member_of }
import ./grid { Dip, Grid, is_worst_of }
import ./layout { Layout }
import ./line { Line, Member, lines_of }
import ./line_model { phases_of }
import ./rules { is_worst_hour }
import ./village { Phase, Village }

// Returns the largest drop of each of these connected customers, in the first hour that has it.
pub fn worst_hours(village: Village, customers: [Size]) -> List<Dip> {
  claim result.size == customers.size and every at, dip in result {
    dip.customer == customers[at]
      and is_worst_hour(village, village.wiring.network, village.connected, dip)
  }

  layout = Layout.of(village.wiring.network)
  (lines, wanted) = (lines_of(village, layout), Set.of(customers))
  on_lines = parallel.map(lines, line => worst_hours_on(village, line, wanted))
  prove every index, on_line in on_lines {
    every dip in on_line {
      is_worst_hour(village, village.wiring.network, village.connected, dip)
    }
  } by {
    line_has_worst_hour(village, layout, index, lines[index], dip)
  }

  dips = on_lines.flat_map(on_line => on_line)
  customers.map(customer => {
    dips.first_where(dip => dip.customer == customer) else panic("the customer is connected")
  })
}

fn worst_hours_on(village: Village, line: Line, wanted: Set<Size>) -> List<Dip> {
  claim every dip in result {
    any each in line.connected { is_worst_on(village, line, each, dip) }
  }

  var grid = Grid.new(village, line), dips = List<Dip>()
  for (member, phase) in line.connected {
    if not wanted.has(member.customer) { continue }
    dips.push(grid.worst_dip_of(member, phase, -1) else panic("no drop is negative"))
  }

  dips
}

spec fn is_worst_on(village: Village, line: Line, customer: (Member, Phase), dip: Dip) -> Bool {
  opaque

  members = phases_of(line.connected).on(customer.1)
  is_worst_of(dip, -1, line.network, members, village.loads, customer.0)
}

// What's found on a line is true of the village.
proof fn line_has_worst_hour(village: Village, layout: Layout, index: Int, line: Line, dip: Dip) {
  require layout.splits(village.wiring.network), line.is_of(village, layout, index)
  require any each in line.connected { is_worst_on(village, line, each, dip) }
  claim is_worst_hour(village, village.wiring.network, village.connected, dip)

  prove every one in village.connected {
    if line_of(village, layout, one.customer) == index
        and is_worst_on(village, line, (member_of(village, layout, one.customer), one.phase), dip) {
      is_worst_hour(village, village.wiring.network, village.connected, dip)
    }
  } by {
    line_gives_every_hour(village, layout, one)
  }
}
