// The quick changes to the selected piece.
import icons { Icon }
import widgets/toasts
import ../project
import ../rules/cartridge { Place }
import ../rules/piece { Id, Piece }
import ../words/entries { Mistake }
import ./dialogs
import ./problem { Problem }

pub view PieceButtons(id: Id, piece: Piece) {
  <div class="tools">
    if piece.place() is some(place) {
      <button class="small" on.click={toggle_pin(id, piece, place) catch e { warn(e) }}>
        if piece.is_pinned() {
          <Icon name={icons.pin_off}/>"Unpin"
        } else {
          <Icon name={icons.pin}/>"Pin here"
        }
      </button>
    }
    <button class="small" on.click={dialogs.open(:piece(id))}>
      <Icon name={icons.pencil}/>"Edit"
    </button>
    <button class="small" on.click={delete(id, piece) catch e { warn(e) }}>
      <Icon name={icons.trash}/>"Delete"
    </button>
  </div>
}

fn toggle_pin(id: Id, piece: Piece, place: Place) {
  if piece.is_pinned() { project.unpin(id) } else { project.pin(id, place) }
}

fn delete(id: Id, piece: Piece) {
  project.remove(id)
  toasts.show("Deleted {piece.name}. Undo brings it back.")
}

fn warn(mistake: Mistake) { toasts.show(mistake.message, kind: :warning) }

// Give it the piece's size as its key, so that it follows an Undo.
pub view ResizeForm(id: Id, piece: Piece) {
  var typed = "{piece.size}"
  var problem: Text? = none

  fn resize() {
    @problem = none
    project.set_size(id, entries.size(@typed)) catch e { @problem = e.message }
  }

  <form class="resize" on.submit={resize()}>
    <input aria-label="New size" autocomplete="off" value={edit @typed}/>
    <button disabled={@typed == "{piece.size}"}>"Resize"</button>
  </form>
  <Problem message={@problem}/>
}
