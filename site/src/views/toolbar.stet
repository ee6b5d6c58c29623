// The buttons that act on the whole project.
import icons { Icon }
import widgets/dialog
import widgets/menus
import ../drop_empty_banks
import ../example
import ../packing
import ../project
import ../rules/layout { Layout }
import ../selection
import ./dialogs

pub view Toolbar() {
  live hardware = project.current.cartridge

  <div class="tools">
    <button class="ghost" data-tip="Change the cartridge" on.click={dialogs.open(:cartridge)}>
      <Icon name={icons.cpu}/>"{@hardware.bank_count} × {@hardware.bank_size / 1024}K banks"
    </button>
    <ProjectMenu/>
    <HistoryButtons/>
  </div>
}

view HistoryButtons() {
  <button
    class="ghost icon"
    aria-label="Undo"
    data-tip="Undo"
    disabled={not project.can_undo}
    on.click={project.step_back()}
  >
    <Icon name={icons.undo_2}/>
  </button>
  <button
    class="ghost icon"
    aria-label="Redo"
    data-tip="Redo"
    disabled={not project.can_redo}
    on.click={project.step_forward()}
  >
    <Icon name={icons.redo_2}/>
  </button>
}

pub view MainButtons() {
  <div class="tools">
    <button
      data-tip="List another piece of the game"
      data-tip-keys="N"
      on.click={dialogs.open(:new_piece)}
    >
      <Icon name={icons.plus}/>"Add piece"
    </button>
    <button
      class="primary pack"
      data-tip="Move anything that isn't pinned, to save switches"
      data-tip-keys="P"
      aria-busy={packing.repack.running}
      disabled={project.current.pieces.is_empty()}
      on.click={packing.repack(:fewest_switches)}
    >
      <Icon name={icons.boxes}/>"Pack"
    </button>
  </div>
}

view ProjectMenu() {
  <menus.Menu class="ghost">
    view label() { "Project" <Icon name={icons.chevron_down}/> }
    <menus.MenuItem on.click={dialogs.open(:text)}>"Edit, open or save as text…"</menus.MenuItem>
    <menus.MenuItem on.click={drop_empty_banks.run()}>"Drop empty banks"</menus.MenuItem>
    <menus.MenuItem on.click={start_over(Layout.empty(project.current.cartridge))}>
      "Start an empty game"
    </menus.MenuItem>
    <menus.MenuItem on.click={start_over(example.game())}>"Load the example game"</menus.MenuItem>
  </menus.Menu>
}

action start_over(next: Layout) {
  skip if running

  now = project.newest()
  has_work = not now.pieces.is_empty() and now != example.game()
  detail = "Undo can bring it back until you leave the page."
  if has_work
      and not await dialog.confirm("Replace this project?", detail: detail, accept: "Replace") {
    return
  }

  project.replace_with(next)
  selection.clear()
}
