// A piece's reads, calls and fetches, in both directions.
import ./layout { Layout }
import ./piece { Id }

pub table Relation | heading: Str {
  reads            | "Reads"
  read_by          | "Read by"
  calls            | "Calls"
  called_by        | "Called by"
  fetches          | "Fetches"
  fetched_by       | "Fetched by"
}

// A read has no rate.
pub data Link { relation: Relation, other: Id, rate: Int? = none }

pub fn links_of(layout: Layout, id: Id) -> List<Link> {
  piece = layout.pieces[id]
  var links = piece.reads.map(other => Link { relation: :reads, other })
  links.append(layout.readers_of(id).map(other => Link { relation: :read_by, other }))
  for call in piece.calls {
    links.push(Link { relation: :calls, other: call.callee, rate: call.rate })
  }

  for fetch in piece.fetches {
    links.push(Link { relation: :fetches, other: fetch.target, rate: fetch.rate })
  }

  for other, code in layout.pieces {
    for call in code.calls {
      if call.callee == id {
        links.push(Link { relation: :called_by, other, rate: call.rate })
      }
    }

    for fetch in code.fetches {
      if fetch.target == id {
        links.push(Link { relation: :fetched_by, other, rate: fetch.rate })
      }
    }
  }

  links
}
