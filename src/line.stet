// One line out of the plant, with everyone who is connected to it or waiting for it.
import ./by_line { connected_on, line_of, member_of, spans_on, waiting_on }
import ./layout { Layout }
import ./network { Network }
import ./village { Customer, Phase, Village }

// A customer or an applicant. `pole` is a number in their line's network.
pub data Member { customer: Size, pole: Size, profile: Size, wanted: Phase? = none }

// `span` is an index into the village's spans, and `pole` is the line's number for what it feeds.
pub data LineSpan { span: Size, pole: Size }

// Each list is in the order of its file.
pub data Line {
  network: Network,
  spans: List<LineSpan>,
  connected: List<(Member, Phase)>,
  waiting: List<Member>,
}

pub fn split_into_lines(village: Village) -> List<Line> {
  lines_of(village, Layout.of(village.wiring.network))
}

// `layout` is that of the village's network.
pub fn lines_of(village: Village, layout: Layout) -> List<Line> {
  // Each line has just its own wires and people, in the order of their files.
  claim result.size == layout.lines.size
  claim every index, line in result { line.is_of(village, layout, index) }

  count = layout.lines.size
  var spans = List.filled(count, List<LineSpan>())
  for at, span in village.wiring.spans {
    invariant every index, on_line in spans {
      on_line == spans_on(layout, index, village.wiring.spans[..at])
    }

    place = layout.places[span.pole]
    spans[place.line].push(LineSpan { span: at, pole: place.pole })
  }

  var connected = List.filled(count, List<(Member, Phase)>())
  for at, connection in village.connected {
    invariant every index, on_line in connected {
      on_line == connected_on(village, layout, index, village.connected[..at])
    }

    (line, member) = locate(village, layout, connection.customer)
    connected[line].push((member, connection.phase))
  }

  var waiting = List.filled(count, List<Member>())
  for at, applicant in village.waiting {
    invariant every index, on_line in waiting {
      on_line == waiting_on(village, layout, index, village.waiting[..at])
    }

    (line, member) = locate(village, layout, applicant)
    waiting[line].push(member)
  }

  List.filled_by(count, index => Line {
    network: layout.lines[index],
    spans: spans[index],
    connected: connected[index],
    waiting: waiting[index],
  })
}

pub spec fn Line.is_of(self, village: Village, layout: Layout, index: Int) -> Bool {
  layout.lines.get(index) == @network
    and @spans == spans_on(layout, index, village.wiring.spans)
    and @connected == connected_on(village, layout, index, village.connected)
    and @waiting == waiting_on(village, layout, index, village.waiting)
}

// Returns the index of a customer's line, and the customer as a member of it.
pub fn locate(village: Village, layout: Layout, customer: Size) -> (Size, Member) {
  claim result == (line_of(village, layout, customer), member_of(village, layout, customer))

  Customer { pole, profile, wanted, .. } = village.customers[customer]
  place = layout.places[pole]
  (place.line, Member { customer, pole: place.pole, profile, wanted })
}
