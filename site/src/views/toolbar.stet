// The buttons that act on the whole project.
import icons { Icon }
import ../packing
import ../project
import ./dialogs

pub view Toolbar() {
  <div class="tools">
    <button
      class="ghost icon"
      aria-label="Undo"
      data-tip="Undo"
      disabled={not project.can_undo}
      on.click={project.step_back()}
    >
      <Icon name={icons.undo_2}/>
    </button>
    <button
      class="ghost icon"
      aria-label="Redo"
      data-tip="Redo"
      disabled={not project.can_redo}
      on.click={project.step_forward()}
    >
      <Icon name={icons.redo_2}/>
    </button>
  </div>
}

pub view MainButtons() {
  <div class="tools">
    <button
      data-tip="List another piece of the game"
      data-tip-keys="N"
      on.click={dialogs.open(:new_piece)}
    >
      <Icon name={icons.plus}/>"Add piece"
    </button>
    <button
      class="primary pack"
      data-tip="Move anything that isn't pinned, to save switches"
      data-tip-keys="P"
      aria-busy={packing.repack.running}
      disabled={project.current.pieces.is_empty()}
      on.click={packing.repack(:fewest_switches)}
    >
      <Icon name={icons.boxes}/>"Pack"
    </button>
  </div>
}
