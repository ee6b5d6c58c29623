import test_tabs { BrowserTab, css, open_tab }
import ../visit {
  figures, open_game, open_project_text, pack_with, problem, resize, select, status, tiny_game,
  whereabouts,
}

with test_tabs

// It would fill two banks to the last byte.
const snug_game = """
  cartridge 4 x 1K fixed 1
  code boot 1024 pinned 0:$0000
    calls hero 10
  code hero 400 at 1:$0400
    calls physics 60
  code physics 624 at 3:$0400
  """

fn change_banks(tab: BrowserTab, from: Str, count: Int, size: Int? = none) {
  tab.click("{from} banks")
  tab.type("Number of banks", "{count}")
  if size is some(bytes) { tab.type("Bank size", "{bytes}") }
  tab.click("Save")
}

fn find(tab: BrowserTab, name: Str) -> Text {
  select(tab, name)
  whereabouts(tab)
}

fn has_placement_table(tab: BrowserTab) -> Bool {
  tab.click("Placement table")
  tab.is_visible("Copy code")
}

// The example's other two pins are in bank 0, which every cartridge has.
fn open_example_with_two_pins() -> BrowserTab {
  tab = open_tab("/")
  select(tab, "night_theme")
  tab.click("Unpin")
  tab
}

fn expect_both_pins(tab: BrowserTab) {
  expect find(tab, "vectors") == "Pinned in bank 0 at $0000–$017F"
  expect find(tab, "sine_table") == "Pinned in bank 0 at $1E00–$1FFF"
}

test "the example is fitted into one bank fewer, even after a reload" {
  set_time_limit(120s)
  tab = open_example_with_two_pins()
  change_banks(tab, "8 × 8K", 7)
  tab.reload()
  expect status(tab) == "3 pieces are waiting for a place."
  pack_with(tab, "Fit in")
  expect status(tab).starts_with("Everything fits, with ")
  expect figures(tab)[1..3] == ["49,764", "7,580"] and has_placement_table(tab)
  expect_both_pins(tab)
}

test "the example is packed into half as many banks of twice the size" {
  set_time_limit(120s)
  tab = open_example_with_two_pins()
  change_banks(tab, "8 × 8K", 4, size: 16384)
  expect status(tab) == "28 pieces are waiting for a place."
  pack_with(tab, "Pack")
  expect status(tab).starts_with("Everything fits, with ")
  expect figures(tab)[1..3] == ["49,764", "15,772"]
  expect_both_pins(tab)
}

test "a piece whose bank has gone is listed as moved from there" {
  set_time_limit(120s)
  tab = open_game(snug_game)
  change_banks(tab, "4 × 1K", 2)
  pack_with(tab, "Fit in")
  expect tab.texts(css("#moves li")) == ["physics 3:$0400 → 1:$0590"]
  expect figures(tab)[..3] == ["20", "2,048", "0"]
}

test "a piece whose bank has gone keeps waiting if there's no other room" {
  set_time_limit(120s)
  tab = open_game(snug_game)
  resize(tab, "physics", "625")
  change_banks(tab, "4 × 1K", 2)
  pack_with(tab, "Pack")
  expect status(tab) == "No room was found for 1 piece. 0 pieces moved."
  expect tab.texts(css("#shelf li"))[0]
    == "The game is 1 byte larger than the cartridge, so it needs more banks."
  expect find(tab, "boot") == "Pinned in bank 0 at $0000–$03FF"
  expect find(tab, "hero") == "In bank 1 at $0400–$058F"
  expect not has_placement_table(tab)
}

test "a piece returns to its bank once that's back" {
  set_time_limit(120s)
  tab = open_game(snug_game)
  change_banks(tab, "4 × 1K", 2)
  change_banks(tab, "2 × 1K", 4)
  pack_with(tab, "Fit in")
  expect status(tab) == "Everything fits, with 140 switches a second. 0 pieces moved."
  expect tab.count(css("#moves li")) == 0
  expect find(tab, "physics") == "In bank 3 at $0400–$066F"
}

test "a piece that the text puts past the last bank waits, and is packed" {
  set_time_limit(120s)
  tab = open_game(snug_game)
  open_project_text(tab)
  tab.type("Project text", snug_game.replace("at 3:", "at 200:"))
  tab.click("Save")
  expect tab.texts(css("#shelf li")) == ["physics needs 624 bytes."]
  pack_with(tab, "Pack")
  expect tab.texts(css("#moves li")) == ["physics 200:$0400 → 1:$0590"]
  expect figures(tab)[0] == "20"
}

test "a bank that has a pin can't be taken away" {
  tab = open_game(snug_game)
  select(tab, "physics")
  tab.click("Pin here")
  saved = tab.stored(:local, "project")
  change_banks(tab, "4 × 1K", 3)
  expect problem(tab) == "physics (pinned at 3:$0400) would be past the last bank, which is 2."
  tab.click("Cancel")
  expect tab.count(css(".bank")) == 4 and tab.stored(:local, "project") == saved
}

test "an open form can't take away the banks that another tab has added" {
  set_time_limit(120s)
  (first, second) = (open_game(snug_game), open_tab("/"))
  first.click("4 × 1K banks")
  change_banks(second, "4 × 1K", 8)
  first.click("Save")
  expect second.count(css(".bank")) == 8
  expect problem(first) == "The cartridge was changed in another tab. Cancel, and edit it again."
}

test "more banks make room for a game that has outgrown its cartridge" {
  set_time_limit(120s)
  tab = open_game("{tiny_game}level a 1K\nlevel b 1K")
  pack_with(tab, "Fit in")
  expect status(tab).starts_with("No room was found for 1 piece.")
  tab.click("4 × 1K banks")
  tab.type("Number of banks", "5")
  expect tab.texts(css("#memory-map"))
    == ["5K in all, with 4 switchable banks at $0400–$07FF. $0000–$03FF is always visible."]
  tab.click("Save")
  pack_with(tab, "Fit in")
  expect figures(tab)[..3] == ["142", "4,260", "860"]
}

test "a cartridge that would shift a pin is refused" {
  tab = open_game(tiny_game.replace("400 at 2", "400 pinned 2"))
  tab.click("4 × 1K banks")
  tab.type("Bank size", "2048")
  tab.click("Save")
  expect problem(tab)
    == "song (pinned at 2:$0600) would be outside its bank, which covers $0800–$0FFF."
}
