// The selected piece: where it is, and what it's linked to.
import ../project
import ../rules/links { Link, LinkKind }
import ../rules/piece { Id, Piece }
import ../selection
import ../words/numbers { bytes_text, range_text }
import ./piece_link { PieceLink }
import ./piece_tools { PieceButtons, ResizeForm }
import ./sidebar { Details }

// The lists that the panel sorts a piece's links into.
table Relation | heading: Str {
  reads        | "Reads"
  read_by      | "Read by"
  calls        | "Calls"
  called_by    | "Called by"
  fetches      | "Fetches"
  fetched_by   | "Fetched by"
}

table relation_of(kind: LinkKind, is_outgoing: Bool) -> Relation {
  :read            | true  => :reads
  :read            | false => :read_by
  :trip(:call, _)  | true  => :calls
  :trip(:call, _)  | false => :called_by
  :trip(:fetch, _) | true  => :fetches
  :trip(:fetch, _) | false => :fetched_by
}

pub view PiecePanel(id: Id, piece: Piece) {
  <Details title={piece.name}>
    <div id="facts">
      <p>
        <span class="swatch kind-{piece.kind.name}"></span>
        " {piece.kind.label}, {bytes_text(piece.size)}"
        if piece.alignment > 1 { ", aligned to {piece.alignment}" }
      </p>
      <p>{whereabouts(piece)}</p>
    </div>
    <ResizeForm key={piece.size} id={id} piece={piece}/>
    <PieceButtons id={id} piece={piece}/>
    for relation in Relation.all { <Links relation={relation}/> }
  </Details>
}

fn whereabouts(piece: Piece) -> Text {
  place = piece.place() else return "Waiting for a place"
  "{if piece.is_pinned() { "Pinned in" } else { "In" }} bank {place.bank} at {range_text(place.address, piece.size)}"
}

view Links(relation: Relation) {
  links = selection.links.filter(link => relation_of(link.kind, link.is_outgoing) == relation)

  if links.is_empty() { return }

  <div class="links" data-relation={relation.name}>
    <h3>{relation.heading}</h3>
    <ul class="lines">
      for index, link in links key index {
        <li><PieceLink id={link.other_end()}/><span>" {describe(link)}"</span></li>
      }
    </ul>
  </div>
}

fn describe(link: Link) -> Text {
  place = project.current.pieces.get(link.other_end())?.place()
  bank = place.map(it => "bank {it.bank}") else "waiting"
  if link.kind is :trip(_, rate) { "{rate.with_commas()}/s · {bank}" } else { bank }
}
