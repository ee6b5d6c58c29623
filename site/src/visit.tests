// Opens the page on a game that's small enough to work out by hand.
import json
import test_tabs { BrowserTab, becomes_true, css, open_tab }
import ./rules/layout { Layout, Saved }
import ./words/project_text

// Bank 0 has 612 bytes in use, bank 1 has 900, bank 2 has 700, and bank 3 is empty. The far calls
// are boot to hero (10), boot to cave (1) and hero to physics (60), which make 142 switches.
pub const tiny_game = """
  cartridge 4 x 1K fixed 1

  code boot 100 pinned 0:$0000
    calls hero 10
    calls cave 1
  graphics font 512 align 256 pinned 0:$0100
  code hero 400 at 1:$0400
    reads font
    calls physics 60
    calls boot 3
  code physics 300 at 2:$0400
  code cave 200 at 1:$0590
    reads cave_map
  level cave_map 300 at 1:$0658
  music song 400 at 2:$0600

  """

// player's fetches of waltz (60) and intro (5), and its call to mixer (5), make 140 switches.
pub const music_game = """
  cartridge 4 x 1K fixed 1

  code player 400 at 0:$0000
    calls mixer 5
    fetches intro 5
    fetches waltz 60
    fetches drums 10
  code mixer 200 at 2:$0400
    fetches waltz 7
  music intro 800 at 1:$0400
  music waltz 600 at 2:$0500
  music drums 300 at 0:$0200

  """

// A project as the page keeps it in the browser's storage.
pub fn as_saved(text: Str) -> Text {
  "\{\"layout\":{json.encode(project_text.read(text).stand_in())}}"
}

pub fn saved_game(tab: BrowserTab) -> Layout {
  text = tab.stored(:local, "project") else panic("the game was saved")
  saved = json.decode<Map<Text, Saved>>(text)["layout"]
  Layout.of(saved.cartridge, saved.pieces)
}

pub fn open_game(text: Str = tiny_game) -> BrowserTab {
  tab = open_tab("/")
  tab.store(:local, "project", as_saved(text))
  tab.reload()
  tab
}

// The switches, the bytes used and free, and the largest gap.
pub fn figures(tab: BrowserTab) -> List<Text> { tab.texts(css(".figures dd")) }

pub fn status(tab: BrowserTab) -> Text { tab.texts(css("#status")).join("") }

pub fn wait_for_packing(tab: BrowserTab) {
  expect becomes_true(60s, () => not status(tab).starts_with("Trying"))
}

// Presses one of the buttons that pack, and waits for the result.
pub fn pack_with(tab: BrowserTab, button: Str) {
  tab.click(button)
  wait_for_packing(tab)
}

// This uses the keyboard, since a click may begin a drag, which only a real browser can follow.
pub fn select(tab: BrowserTab, name: Str) {
  tab.press_in(css(".block[data-piece={name}]"), "enter")
}

// Where the selected piece is.
pub fn whereabouts(tab: BrowserTab) -> Text { tab.texts(css("#facts p"))[1] }

pub fn problem(tab: BrowserTab) -> Text { tab.texts(css(".problem")).join("") }

pub fn resize(tab: BrowserTab, name: Str, size: Str) {
  select(tab, name)
  tab.type("New size", size)
  tab.click("Resize")
}

pub fn edit_piece(tab: BrowserTab, name: Str) {
  select(tab, name)
  tab.click("Edit")
}

pub fn choose_from_menu(tab: BrowserTab, item: Str) {
  tab.click("Project")
  tab.click(item)
}

pub fn open_project_text(tab: BrowserTab) { choose_from_menu(tab, "Edit, open or save as text…") }

pub fn has_toast(tab: BrowserTab, text: Str) -> Bool { tab.has_text(css(".toast"), text) }
