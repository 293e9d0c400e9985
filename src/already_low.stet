// Finds the customers on a line who are too low before anyone is added.
import ./by_line { line_gives_every_hour, line_of, member_of, phases_on }
import ./grid { Dip, Grid, is_worst_of }
import ./layout { Layout }
import ./line { Line, Member }
import ./line_model { phases_of }
import ./rules { is_lowest }
import ./village { Connection, Phase, Village }

// `grid` is a new one for the line.
pub fn find_already_low(edit grid: Grid, village: Village, line: Line) -> List<Dip> {
  proved require grid.site.loads == village.loads, grid.site.network == line.network
  proved require grid.phases() == phases_of(line.connected)
  claim grid.is_like(old grid) and are_the_low(result, village, line, line.connected)

  var dips = List<Dip>()
  for at, (member, phase) in line.connected {
    invariant grid.is_like(old grid) and are_the_low(dips, village, line, line.connected[..at])

    found = grid.worst_dip_of(member, phase, village.supply.allowed_drop())
    if found is some(dip) { dips.push(dip) }
  }

  dips
}

// Says whether these are the worst hours of just those of `customers` who are too low.
pub spec fn are_the_low(
  dips: [Dip],
  village: Village,
  line: Line,
  customers: [(Member, Phase)],
) -> Bool {
  (every dip in dips {
    any each in customers { is_for(dip, village, line, each) }
  })
    and every each in customers {
      is_for(none, village, line, each) or any dip in dips { is_for(dip, village, line, each) }
    }
}

spec fn is_for(found: Dip?, village: Village, line: Line, customer: (Member, Phase)) -> Bool {
  opaque

  members = phases_of(line.connected).on(customer.1)
  is_worst_of(
    found,
    village.supply.allowed_drop(),
    line.network,
    members,
    village.loads,
    customer.0,
  )
}

// What's found on a line is true of the village.
pub proof fn line_lists_its_low(
  village: Village,
  layout: Layout,
  index: Int,
  line: Line,
  dips: [Dip],
) {
  require layout.splits(village.wiring.network), line.is_of(village, layout, index)
  require are_the_low(dips, village, line, line.connected)
  claim every dip in dips {
    any one in village.connected { is_lowest(village, one, dip) }
  }

  claim every one in village.connected {
    line_of(village, layout, one.customer) != index
      or is_lowest(village, one, none)
      or any dip in dips { is_lowest(village, one, dip) }
  }

  prove every one in village.connected {
    every found: Dip? {
      if line_of(village, layout, one.customer) == index
          and is_for(found, village, line, (member_of(village, layout, one.customer), one.phase)) {
        is_lowest(village, one, found)
      }
    }
  } by {
    worst_on_line_is_lowest(village, layout, one, found)
  }
}

proof fn worst_on_line_is_lowest(village: Village, layout: Layout, one: Connection, found: Dip?) {
  spec index = line_of(village, layout, one.customer)
  spec members = phases_on(village, layout, index, village.connected).on(one.phase)
  spec member = member_of(village, layout, one.customer)

  require layout.splits(village.wiring.network)
  require is_worst_of(
    found,
    village.supply.allowed_drop(),
    layout.lines[index],
    members,
    village.loads,
    member,
  )

  claim is_lowest(village, one, found)

  line_gives_every_hour(village, layout, one)
}
