// Packs a game's code, graphics and music into a cartridge's banks.
import icons { Icon }
import widgets/tooltips
import ./views/board { Board }
import ./views/summary { Summary }

view Page() {
  <div class="page">
    <header class="top">
      <h1><Icon name={icons.memory_stick}/>"Cartridge Bank Packer"</h1>
    </header>
    <main class="bench">
      <div class="overview"><Summary/></div>
      <div class="cartridge"><Board/></div>
    </main>
    <tooltips.Tooltips/>
  </div>
}
