import ../project
import ../rules/piece { Id }
import ../selection

// A piece's name, with the color of its kind. Pressing it selects the piece.
pub view PieceLink(id: Id) {
  piece = project.current.pieces.get(id) else return

  <button class="plain piece-link" on.click={selection.choose(:piece(id))}>
    <span class="swatch kind-{piece.kind.name}"></span>{piece.name}
  </button>
}
