import test_tabs { BrowserTab, css, open_tab }
import ../visit { figures, open_game, pack_with, problem, resize, status, tiny_game }

with test_tabs

fn choose(tab: BrowserTab, item: Str) {
  tab.click("Project")
  tab.click(item)
}

test "more banks make room for a game that has outgrown its cartridge" {
  set_time_limit(120s)
  tab = open_game("{tiny_game}level a 1K\nlevel b 1K")
  pack_with(tab, "Fit in")
  expect status(tab).starts_with("No room was found for 1 piece.")
  tab.click("4 × 1K banks")
  tab.type("Number of banks", "5")
  expect tab.texts(css("#memory-map"))
    == ["5K in all, with 4 switchable banks at $0400–$07FF. $0000–$03FF is always visible."]
  tab.click("Save")
  pack_with(tab, "Fit in")
  expect figures(tab)[..3] == ["142", "4,260", "860"]
}

test "a cartridge that would shift a pin is refused" {
  tab = open_game(tiny_game.replace("400 at 2", "400 pinned 2"))
  tab.click("4 × 1K banks")
  tab.type("Bank size", "2048")
  tab.click("Save")
  expect problem(tab)
    == "song (pinned at 2:$0600) would be outside its bank, which covers $0800–$0FFF."
}

test "the project can be edited as text, and a mistake names its line" {
  set_time_limit(120s)
  tab = open_game()
  choose(tab, "Edit, open or save as text…")
  expect tab.value("Project text") == tiny_game
  tab.type("Project text", tiny_game.replace("reads font", "reads fnot"))
  tab.click("Save")
  expect problem(tab) == "Line 8: There's no piece named fnot."
  tab.type("Project text", tiny_game.replace("physics 60", "physics 100"))
  tab.click("Save")
  expect figures(tab)[0] == "222"
}

test "the text can be edited and saved with the keyboard alone" {
  set_time_limit(120s)
  tab = open_game()
  choose(tab, "Edit, open or save as text…")
  tab.type("Project text", tiny_game.replace("physics 60", "physics 100"))
  tab.press("escape")
  for button in ["Open a file", "Download this text", "Cancel", "Save"] {
    tab.press("tab")
    expect tab.is_focused(button)
  }

  tab.press("enter")
  expect figures(tab)[0] == "222"
}

test "text doesn't replace another tab's change without a warning" {
  set_time_limit(120s)
  (first, second) = (open_game(), open_tab("/"))
  choose(first, "Edit, open or save as text…")
  resize(second, "song", "300")
  first.click("Save")
  expect problem(first).starts_with("The project has changed") and figures(second)[1] == "2,112"
  first.click("Save")
  expect figures(second)[1] == "2,212"
}

test "a project is opened from a file, and downloaded as it was" {
  set_time_limit(120s)
  tab = open_tab("/")
  choose(tab, "Edit, open or save as text…")
  tab.add_file("game.txt", "text/plain", tiny_game.bytes)
  tab.type(css("input[type=file]"), "game.txt")
  tab.click("Download this text")
  expect tab.downloads()[0].body == tiny_game.bytes
  tab.click("Save")
  expect figures(tab)[0] == "142"
}

test "opening a file asks before it replaces text that was typed" {
  set_time_limit(120s)
  (answer, shown) = each(("Keep editing", "code owl 9"), ("Discard", tiny_game))
  tab = open_tab("/")
  choose(tab, "Edit, open or save as text…")
  tab.type("Project text", "code owl 9")
  tab.add_file("game.txt", "text/plain", tiny_game.bytes)
  tab.type(css("input[type=file]"), "game.txt")
  expect tab.value("Project text") == "code owl 9"
  tab.click(answer)
  expect tab.value("Project text") == shown
}

test "starting over asks first, and can be undone" {
  tab = open_game()
  choose(tab, "Start an empty game")
  tab.click("Cancel")
  expect figures(tab)[0] == "142"
  choose(tab, "Start an empty game")
  tab.click("Replace")
  expect figures(tab) == ["0", "0", "4,096", "1,024"] and tab.is_disabled("Pack")
  expect status(tab) == "The cartridge is empty. Add a piece to begin."
  choose(tab, "Load the example game")
  expect figures(tab)[0] == "3,516"
  for _ in 0..2 { tab.click("Undo") }
  expect figures(tab)[0] == "142"
}
