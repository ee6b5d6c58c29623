// Packs a game's code, graphics and music into a cartridge's banks.
import icons { Icon }
import widgets/toasts
import widgets/tooltips
import ./commands
import ./project
import ./views/board { Board }
import ./views/dialogs { Dialogs }
import ./views/piece_dialog
import ./views/piece_tools
import ./views/sheets { Sheets }
import ./views/sidebar { Sidebar }
import ./views/status { Status }
import ./views/summary { Summary }
import ./views/text_dialog
import ./views/toolbar { MainButtons, Toolbar }

// Rule 4, for every handler. Nothing is saved but by these. The first keeps every pin, and the
// second all but one piece's.
claim never uses Storage.set except [
  project.change_around_pins,
  project.change_piece,
  project.replace_with,
  project.step_back,
  project.step_forward,
]

// Only the controls that are meant to change a pin can do so.
claim never uses project.change_piece except [
  piece_dialog.save_entry,
  piece_tools.toggle_pin,
  piece_tools.delete,
]

claim never uses project.replace_with except [text_dialog.accept, toolbar.start_over]
claim never uses project.step_back except [toolbar.HistoryButtons, commands.press]
claim never uses project.step_forward except [toolbar.HistoryButtons, commands.press]

view Page() {
  <div class="page" on.keydown={commands.press(event)}>
    <header class="top">
      <h1><Icon name={icons.memory_stick}/>"Cartridge Bank Packer"</h1>
      <Toolbar/>
    </header>
    <main class="bench">
      <div class="overview"><Summary/><MainButtons/></div>
      <div class="cartridge"><Status/><Board/></div>
      <Sidebar/>
      <Sheets/>
    </main>
    <Dialogs/>
    <toasts.ToastList/>
    <tooltips.Tooltips/>
  </div>
}
