import ../project
import ../rules/piece { Id }

// A piece's name, with the color of its kind.
pub view PieceLink(id: Id) {
  piece = project.current.pieces.get(id) else return

  <span class="piece-link"><span class="swatch kind-{piece.kind.name}"></span>{piece.name}</span>
}
