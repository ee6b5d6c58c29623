import test_tabs
import ../visit { choose_from_menu, figures, open_game, status }

with test_tabs

test "starting over asks first, and can be undone" {
  tab = open_game()
  choose_from_menu(tab, "Start an empty game")
  tab.click("Cancel")
  expect figures(tab)[0] == "142"
  choose_from_menu(tab, "Start an empty game")
  tab.click("Replace")
  expect figures(tab) == ["0", "0", "4,096", "1,024"] and tab.is_disabled("Pack")
  expect status(tab) == "The cartridge is empty. Add a piece to begin."
  choose_from_menu(tab, "Load the example game")
  expect figures(tab)[0] == "3,516"
  for _ in 0..2 { tab.click("Undo") }
  expect figures(tab)[0] == "142"
}
