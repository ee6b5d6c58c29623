import test_tabs { css, open_tab }
import ./visit { figures, status, wait_for_packing }

with test_tabs

test "the keys pack, undo, redo and open a new piece's form" {
  set_time_limit(120s)
  packed = "Switches fell from 3,516 to 300 a second. 12 pieces moved."
  tab = open_tab("/")
  tab.press("p")
  wait_for_packing(tab)
  expect status(tab) == packed
  tab.press("ctrl+z")
  expect figures(tab)[0] == "3,516"
  tab.press("ctrl+shift+z")
  expect figures(tab)[0] == "300" and status(tab) == packed
  tab.press("n")
  expect tab.texts(css("dialog h2")) == ["New piece"]
}
