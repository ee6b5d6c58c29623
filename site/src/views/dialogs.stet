// The dialog that's open, if any.
import router
import widgets/dialog
import ../rules/piece { Id }
import ./cartridge_dialog { CartridgeDialog }
import ./piece_dialog { PieceDialog }
import ./problem { Problem }
import ./text_dialog { TextDialog }

pub type Subject = new_piece | piece(Id) | cartridge | text

var subject: Subject? = none

pub fn open(chosen: Subject) { @subject = chosen }

pub fn close() { @subject = none }

pub view Dialogs() {
  match @subject {
    some(:new_piece) => <PieceDialog id={none}/>
    some(:piece(id)) => <PieceDialog id={id}/>
    some(:cartridge) => <CartridgeDialog/>
    some(:text) => <TextDialog/>
    none => {}
  }
  <dialog.ConfirmDialog/>
}

// Escape and a click outside never drop what's been typed, and a reload asks first.
pub view FormDialog(title: Str, problem: Text?, has_typing: Bool, children: view(), on.save) {
  var was_held_open = false

  task guard_typing {
    run while has_typing

    await router.ask_before_leaving("Leave without saving what you've typed?")
  }

  fn escape() {
    if has_typing { @was_held_open = true } else { close() }
  }

  <dialog.AlertDialog aria-label={title} on.close={escape()}>
    <form class="stack" on.submit={on.save()}>
      <h2>{title}</h2>
      children()
      <Problem message={problem}/>
      if @was_held_open and has_typing {
        <p class="alert warning" role="alert">
          "Save what you've typed, or press Cancel to discard it."
        </p>
      }
      <footer>
        <button type="button" on.click={close()}>"Cancel"</button>
        <button class="primary">"Save"</button>
      </footer>
    </form>
  </dialog.AlertDialog>
}
