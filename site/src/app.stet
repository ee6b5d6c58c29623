// Packs a game's code, graphics and music into a cartridge's banks.
import icons { Icon }
import widgets/toasts
import widgets/tooltips
import ./commands
import ./views/board { Board }
import ./views/dialogs { Dialogs }
import ./views/sheets { Sheets }
import ./views/sidebar { Sidebar }
import ./views/status { Status }
import ./views/summary { Summary }
import ./views/toolbar { MainButtons, Toolbar }

view Page() {
  <div class="page" on.keydown={commands.press(event)}>
    <header class="top">
      <h1><Icon name={icons.memory_stick}/>"Cartridge Bank Packer"</h1>
      <Toolbar/>
    </header>
    <main class="bench">
      <div class="overview"><Summary/><MainButtons/></div>
      <div class="cartridge"><Status/><Board/></div>
      <Sidebar/>
      <Sheets/>
    </main>
    <Dialogs/>
    <toasts.ToastList/>
    <tooltips.Tooltips/>
  </div>
}
