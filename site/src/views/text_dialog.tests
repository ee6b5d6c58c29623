import test_tabs { css, open_tab }
import ../visit { figures, open_game, open_project_text, problem, resize, tiny_game }

with test_tabs

test "the project can be edited as text, and a mistake names its line" {
  set_time_limit(120s)
  tab = open_game()
  open_project_text(tab)
  expect tab.value("Project text") == tiny_game
  tab.type("Project text", tiny_game.replace("reads font", "reads fnot"))
  tab.click("Save")
  expect problem(tab) == "Line 8: There's no piece named fnot."
  tab.type("Project text", tiny_game.replace("physics 60", "physics 100"))
  tab.click("Save")
  expect figures(tab)[0] == "222"
}

test "the text can be edited and saved with the keyboard alone" {
  set_time_limit(120s)
  tab = open_game()
  open_project_text(tab)
  tab.type("Project text", tiny_game.replace("physics 60", "physics 100"))
  tab.press("escape")
  for button in ["Open a file", "Download this text", "Cancel", "Save"] {
    tab.press("tab")
    expect tab.is_focused(button)
  }

  tab.press("enter")
  expect figures(tab)[0] == "222"
}

test "text doesn't replace another tab's change without a warning" {
  set_time_limit(120s)
  (first, second) = (open_game(), open_tab("/"))
  open_project_text(first)
  resize(second, "song", "300")
  first.click("Save")
  expect problem(first).starts_with("The project has changed") and figures(second)[1] == "2,112"
  first.click("Save")
  expect figures(second)[1] == "2,212"
}

test "a project is opened from a file, and downloaded as it was" {
  set_time_limit(120s)
  tab = open_tab("/")
  open_project_text(tab)
  tab.add_file("game.txt", "text/plain", tiny_game.bytes)
  tab.type(css("input[type=file]"), "game.txt")
  tab.click("Download this text")
  expect tab.downloads()[0].body == tiny_game.bytes
  tab.click("Save")
  expect figures(tab)[0] == "142"
}

test "opening a file asks before it replaces text that was typed" {
  set_time_limit(120s)
  (answer, shown) = each(("Keep editing", "code owl 9"), ("Discard", tiny_game))
  tab = open_tab("/")
  open_project_text(tab)
  tab.type("Project text", "code owl 9")
  tab.add_file("game.txt", "text/plain", tiny_game.bytes)
  tab.type(css("input[type=file]"), "game.txt")
  expect tab.value("Project text") == "code owl 9"
  tab.click(answer)
  expect tab.value("Project text") == shown
}
