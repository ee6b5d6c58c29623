// A piece's reads, calls and fetches, in both directions.
import ./layout { Layout }
import ./piece { Id, Rate, Trip, TripKind }

pub type LinkKind = read | trip(TripKind, Rate)

// A link as it's seen from one end. So code that calls itself has two, one each way.
pub data Link { from: Id, to: Id, kind: LinkKind, is_outgoing: Bool }

pub fn Link.other_end(self) -> Id {
  if @is_outgoing { @to } else { @from }
}

pub fn links_of(layout: Layout, id: Id) -> List<Link> {
  piece = layout.pieces[id]
  var links = piece.reads.map(to => Link { from: id, to, kind: :read, is_outgoing: true })
  links.append(piece.trips().map(trip => link_for(id, trip, is_outgoing: true)))
  for from in layout.readers_of(id) {
    links.push(Link { from, to: id, kind: :read, is_outgoing: false })
  }

  for from, code in layout.pieces {
    if not code.has_trip_to(id) { continue }
    for trip in code.trips() {
      if trip.to == id { links.push(link_for(from, trip, is_outgoing: false)) }
    }
  }

  links
}

fn link_for(from: Id, trip: Trip, is_outgoing: Bool) -> Link {
  Link { from, to: trip.to, kind: :trip(trip.kind, trip.rate), is_outgoing }
}
