// The selected piece: where it is, and what it's linked to.
import ../project
import ../rules/links { Link, Relation }
import ../rules/piece { Id, Piece }
import ../selection
import ../words/numbers { bytes_text, range_text }
import ./piece_link { PieceLink }
import ./piece_tools { PieceButtons, ResizeForm }
import ./sidebar { Details }

pub view PiecePanel(id: Id, piece: Piece) {
  <Details title={piece.name}>
    <div id="facts">
      <p>
        <span class="swatch kind-{piece.kind.name}"></span>
        " {piece.kind.label}, {bytes_text(piece.size)}"
        if piece.alignment > 1 { ", aligned to {piece.alignment}" }
      </p>
      <p>{whereabouts(piece)}</p>
    </div>
    <ResizeForm key={piece.size} id={id} piece={piece}/>
    <PieceButtons id={id} piece={piece}/>
    for relation in Relation.all {
      <Links relation={relation} links={selection.links.filter(link => link.relation == relation)}/>
    }
  </Details>
}

fn whereabouts(piece: Piece) -> Text {
  place = piece.place() else return "Waiting for a place"
  "{if piece.is_pinned() { "Pinned in" } else { "In" }} bank {place.bank} at {range_text(place.address, piece.size)}"
}

view Links(relation: Relation, links: List<Link>) {
  if links.is_empty() { return }

  <div class="links" data-relation={relation.name}>
    <h3>{relation.heading}</h3>
    <ul class="lines">
      for index, link in links key index {
        <li><PieceLink id={link.other}/><span>" {describe(link)}"</span></li>
      }
    </ul>
  </div>
}

fn describe(link: Link) -> Text {
  bank =
    project.current.pieces.get(link.other)?.place().map(place => "bank {place.bank}") else "waiting"
  if link.rate is some(rate) { "{rate.with_commas()}/s · {bank}" } else { bank }
}
