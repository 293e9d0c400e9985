// One line out of the plant, with everyone who is connected to it or waiting for it.
import ./layout { Layout }
import ./network { Network }
import ./village { Phase, Village }

// A customer or an applicant. `pole` is a number in their line's network.
pub data Member { customer: Size, pole: Size, profile: Size }

// `span` is an index into the village's spans, and `pole` is the line's number for what it feeds.
pub data LineSpan { span: Size, pole: Size }

// Each list is in the order of its file.
pub data Line {
  network: Network,
  spans: List<LineSpan> = [],
  connected: List<(Member, Phase)> = [],
  waiting: List<Member> = [],
}

pub fn lines_of(village: Village) -> List<Line> {
  layout = Layout.of(village.wiring.network)
  var lines = layout.lines.map(network => Line { network })
  for index, span in village.wiring.spans {
    place = layout.places[span.pole]
    lines[place.line].spans.push(LineSpan { span: index, pole: place.pole })
  }

  for connection in village.connected {
    (line, member) = locate(village, layout, connection.customer)
    lines[line].connected.push((member, connection.phase))
  }

  for applicant in village.waiting {
    (line, member) = locate(village, layout, applicant)
    lines[line].waiting.push(member)
  }

  lines
}

// Returns the index of a customer's line, and the customer as a member of it.
pub fn locate(village: Village, layout: Layout, customer: Size) -> (Size, Member) {
  place = layout.places[village.customers[customer].pole]
  (place.line, Member { customer, pole: place.pole, profile: village.customers[customer].profile })
}
