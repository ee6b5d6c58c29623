// The dialog that's open, if any.
import widgets/dialog
import ../rules/piece { Id }
import ./cartridge_dialog { CartridgeDialog }
import ./piece_dialog { PieceDialog }
import ./problem { Problem }
import ./text_dialog { TextDialog }

pub type Subject = new_piece | piece(Id) | cartridge | text

var subject: Subject? = none

pub fn open(chosen: Subject) { @subject = chosen }

pub fn close() { @subject = none }

pub view Dialogs() {
  match @subject {
    some(:new_piece) => <PieceDialog id={none}/>
    some(:piece(id)) => <PieceDialog id={id}/>
    some(:cartridge) => <CartridgeDialog/>
    some(:text) => <TextDialog/>
    none => {}
  }
  <dialog.ConfirmDialog/>
}

// A click outside doesn't close it, so that a stray one can't lose what's been typed.
pub view FormDialog(title: Str, problem: Text?, children: view(), on.save) {
  <dialog.AlertDialog aria-label={title} on.close={close()}>
    <form class="stack" on.submit={on.save()}>
      <h2>{title}</h2>
      children()
      <Problem message={problem}/>
      <footer>
        <button type="button" on.click={close()}>"Cancel"</button>
        <button class="primary">"Save"</button>
      </footer>
    </form>
  </dialog.AlertDialog>
}
