// The quick changes to the selected piece.
import icons { Icon }
import widgets/toasts
import ../project
import ../rules/piece { Id, Piece, Spot }
import ../words/entries
import ./dialogs
import ./problem { Problem }

pub view PieceButtons(id: Id, piece: Piece) {
  fn set_spot(spot: Spot) {
    project.put(id, Piece { ..piece, spot }) catch e { toasts.show(e.message, kind: :warning) }
  }

  fn delete() {
    project.remove(id)
    toasts.show("Deleted {piece.name}. Undo brings it back.")
  }

  <div class="tools">
    if piece.place() is some(place) {
      <button
        class="small"
        on.click={set_spot(if piece.is_pinned() { :packed(place) } else { :pinned(place) })}
      >
        if piece.is_pinned() {
          <Icon name={icons.pin_off}/>"Unpin"
        } else {
          <Icon name={icons.pin}/>"Pin here"
        }
      </button>
    }
    <button class="small" on.click={dialogs.open(:piece(id))}>
      <Icon name={icons.pencil}/>"Edit"
    </button>
    <button class="small" on.click={delete() catch e { toasts.show(e.message, kind: :warning) }}>
      <Icon name={icons.trash}/>"Delete"
    </button>
  </div>
}

// Give it the piece's size as its key, so that it follows an Undo.
pub view ResizeForm(id: Id, piece: Piece) {
  var typed = "{piece.size}"
  var problem: Text? = none

  fn resize() {
    @problem = none
    project.put(id, Piece { ..piece, size: entries.size(@typed) }) catch e { @problem = e.message }
  }

  <form class="resize" on.submit={resize()}>
    <input aria-label="New size" autocomplete="off" value={edit @typed}/>
    <button disabled={@typed == "{piece.size}"}>"Resize"</button>
  </form>
  <Problem message={@problem}/>
}
