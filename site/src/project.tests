import test_tabs { BrowserTab, css, open_tab }
import ./visit {
  figures, open_game, open_project_text, pack_with, problem, resize, select, status, whereabouts,
}

with test_tabs

test "a level grows, waits with its code, and is fitted in with the fewest moves" {
  set_time_limit(120s)
  tab = open_game()
  resize(tab, "cave_map", "600")
  expect status(tab) == "2 pieces are waiting for a place."
  expect tab.texts(css("#shelf li")) == [
    "cave waits for cave_map, which it reads.",
    "cave_map needs 600 bytes where its readers can see it.",
  ]
  expect figures(tab)[..3] == ["140", "1,712", "2,384"]

  // There are only 424 bytes above cave and 400 below, so it has to move along with its map.
  pack_with(tab, "Fit in")
  expect status(tab) == "Everything fits, with 142 switches a second. 2 pieces moved."
  expect tab.texts(css(".bank .used")) == ["612 used", "400 used", "700 used", "800 used"]
}

test "a level that's larger than a bank keeps waiting, and says why" {
  set_time_limit(120s)
  tab = open_game()
  resize(tab, "song", "3K")
  pack_with(tab, "Fit in")
  expect status(tab) == "No room was found for 1 piece. 0 pieces moved."
  expect tab.texts(css("#shelf li")) == [
    "The game is 788 bytes larger than the cartridge, so it needs more banks.",
    "song is 2,048 bytes larger than a bank, so it has to be split.",
  ]
  tab.click("Undo")
  expect tab.value("New size") == "400" and figures(tab)[1] == "2,212"
}

test "pins hold through a packing, until they're taken out" {
  set_time_limit(120s)
  tab = open_game()
  for name in ["hero", "physics"] {
    select(tab, name)
    tab.click("Pin here")
  }

  pack_with(tab, "Pack")
  expect figures(tab)[0] == "142" and whereabouts(tab) == "Pinned in bank 2 at $0400–$052B"
  tab.click("Unpin")
  pack_with(tab, "Pack")
  expect figures(tab)[0] == "22" and whereabouts(tab).starts_with("In bank 1")
}

test "a size that's mistyped, or would push a pin, changes nothing" {
  set_time_limit(120s)
  tab = open_game()
  resize(tab, "boot", "lots")
  expect problem(tab).starts_with("A size is from 1 to 65,536 bytes")
  resize(tab, "boot", "$101")
  expect problem(tab) == "boot (pinned at 0:$0000) would overlap font (pinned at 0:$0100)."
  expect tab.is_disabled("Undo")
  select(tab, "hero")
  expect problem(tab) == "" and tab.value("New size") == "400"
}

test "deleting a piece removes its calls, and Undo restores them" {
  set_time_limit(120s)
  tab = open_game()
  select(tab, "physics")
  tab.click("Delete")
  expect figures(tab)[..2] == ["22", "1,912"] and tab.count(css(".details")) == 0
  tab.click("Undo")
  expect figures(tab)[..2] == ["142", "2,212"]
}

test "a change in another tab shows here, and can't be undone from here" {
  set_time_limit(120s)
  (first, second) = (open_game(), open_tab("/"))
  resize(first, "song", "300")
  select(second, "song")
  second.click("Delete")
  expect figures(first)[1] == "1,812" and first.is_disabled("Undo")
  expect first.count(css(".details")) == 0
}

test "a saved project that breaks a rule isn't shown" {
  tab = open_game()
  saved = tab.stored(:local, "project") else panic("the game was saved")
  tab.store(:local, "project", saved.replace(`"size":100`, `"size":300`))
  tab.reload()
  expect figures(tab)[1] == "49,764"
  expect status(tab) == "The saved project couldn't be read, so this is the example."
}

test "code that goes back to its old address isn't reported as moved" {
  set_time_limit(120s)
  tab = open_game(
    visit.tiny_game.replace("hero 400 at 1", "hero 400 at 3").replace("1:$0590", "1:$0400")
  )
  resize(tab, "cave_map", "600")
  pack_with(tab, "Fit in")
  expect tab.texts(css("#moves li")) == ["cave_map 1:$0658 → 1:$04C8"]
}

// Another tab pins physics, and this one misses that, as it would if it were frozen.
fn miss_a_pin(tab: BrowserTab) {
  pinned = visit.tiny_game.replace("physics 300 at 2:$0400", "physics 300 pinned 3:$0500")
  tab.store(:local, "project", visit.as_saved(pinned), is_heard: false)
}

fn expect_missed_pin(tab: BrowserTab) {
  tab.reload()
  select(tab, "physics")
  expect whereabouts(tab) == "Pinned in bank 3 at $0500–$062B"
}

test "a tab that missed another's pin doesn't erase it" {
  set_time_limit(120s)
  button = each("Resize", "Pin here", "Delete", "Pack", "Undo", "Redo")
  tab = open_game()
  for size in ["150", "140"] { resize(tab, "cave", size) }
  tab.click("Undo")
  tab.type("New size", "100")
  miss_a_pin(tab)
  pack_with(tab, button)
  expect figures(tab)[1] == "2,212"
  expect_missed_pin(tab)
}

test "a form that missed another tab's pin says so, and can then be saved" {
  set_time_limit(120s)
  (button, field, typed) = each(("4 × 1K banks", "Number of banks", "5"), ("Edit", "Name", "den"))
  tab = open_game()
  select(tab, "cave")
  tab.click(button)
  tab.type(field, typed)
  miss_a_pin(tab)
  tab.click("Save")
  expect problem(tab) == "The project was changed in another tab, so try that again."
  tab.click("Save")
  expect tab.count(css("dialog")) == 0
  expect_missed_pin(tab)
}

test "text doesn't replace a change that this tab missed without a warning" {
  set_time_limit(120s)
  tab = open_game()
  open_project_text(tab)
  tab.type("Project text", visit.tiny_game.replace("song", "tune"))
  miss_a_pin(tab)
  tab.click("Save")
  expect problem(tab).starts_with("The project has changed")
  expect_missed_pin(tab)
}

test "Undo goes back 200 steps" {
  set_time_limit(240s)
  tab = open_game("cartridge 2 x 1K fixed 1\ndata x 1 at 0:$0000")
  select(tab, "x")
  for size in 2..=202 {
    tab.type("New size", "{size}")
    tab.press("enter")
  }

  for _ in 0..200 { tab.click("Undo") }
  expect tab.is_disabled("Undo") and visit.saved_game(tab).pieces[0].size == 2
}

test "a saved project that can't be read is set aside by the next change" {
  set_time_limit(120s)
  cut_short = `{"layout":`
  tab = open_tab("/")
  tab.store(:local, "project", cut_short)
  tab.reload()
  expect figures(tab)[1] == "49,764"
  expect status(tab) == "The saved project couldn't be read, so this is the example."
  select(tab, "attic_map")
  tab.click("Pin here")
  expect status(tab).starts_with("Everything fits.")
  expect tab.stored(:local, "project.unread") == cut_short
}
