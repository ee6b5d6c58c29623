import test_tabs { css, open_tab }
import ./visit { figures, open_game, pack_with, problem, resize, select, status, whereabouts }

with test_tabs

test "a level grows, waits with its code, and is fitted in with the fewest moves" {
  tab = open_game()
  resize(tab, "cave_map", "600")
  expect status(tab) == "2 pieces are waiting for a place."
  expect tab.texts(css("#shelf li")) == [
    "cave waits for cave_map, which it reads.",
    "cave_map needs 600 bytes where its readers can see it.",
  ]
  expect figures(tab)[..3] == ["140", "1,712", "2,384"]

  // There are only 424 bytes above cave and 400 below, so it has to move along with its map.
  pack_with(tab, "Fit in")
  expect status(tab) == "Everything fits, with 142 switches a second. 2 pieces moved."
  expect tab.texts(css(".bank .used")) == ["612 used", "400 used", "700 used", "800 used"]
}

test "a level that's larger than a bank keeps waiting, and says why" {
  tab = open_game()
  resize(tab, "song", "3K")
  pack_with(tab, "Fit in")
  expect status(tab) == "No room was found for 1 piece. 0 pieces moved."
  expect tab.texts(css("#shelf li")) == [
    "The game is 788 bytes larger than the cartridge, so it needs more banks.",
    "song is 2,048 bytes larger than a bank, so it has to be split.",
  ]
  tab.click("Undo")
  expect tab.value("New size") == "400" and figures(tab)[1] == "2,212"
}

test "pins hold through a packing, until they're taken out" {
  tab = open_game()
  for name in ["hero", "physics"] {
    select(tab, name)
    tab.click("Pin here")
  }

  pack_with(tab, "Pack")
  expect figures(tab)[0] == "142" and whereabouts(tab) == "Pinned in bank 2 at $0400–$052B"
  tab.click("Unpin")
  pack_with(tab, "Pack")
  expect figures(tab)[0] == "22" and whereabouts(tab).starts_with("In bank 1")
}

test "a size that's mistyped, or would push a pin, changes nothing" {
  tab = open_game()
  resize(tab, "boot", "lots")
  expect problem(tab).starts_with("A size is from 1 to 65,536 bytes")
  resize(tab, "boot", "$101")
  expect problem(tab) == "boot (pinned at 0:$0000) would overlap font (pinned at 0:$0100)."
  expect tab.is_disabled("Undo")
  select(tab, "hero")
  expect problem(tab) == "" and tab.value("New size") == "400"
}

test "deleting a piece removes its calls, and Undo restores them" {
  tab = open_game()
  select(tab, "physics")
  tab.click("Delete")
  expect figures(tab)[..2] == ["22", "1,912"] and tab.count(css(".details")) == 0
  tab.click("Undo")
  expect figures(tab)[..2] == ["142", "2,212"]
}

test "a change in another tab shows here, and can't be undone from here" {
  (first, second) = (open_game(), open_tab("/"))
  resize(first, "song", "300")
  select(second, "song")
  second.click("Delete")
  expect figures(first)[1] == "1,812" and first.is_disabled("Undo")
  expect first.count(css(".details")) == 0
}

test "a saved project that breaks a rule isn't shown" {
  tab = open_game()
  saved = tab.stored(:local, "project") else panic("the game was saved")
  tab.store(:local, "project", saved.replace(`"size":100`, `"size":300`))
  tab.reload()
  expect figures(tab)[1] == "49,764"
  expect status(tab) == "The saved project couldn't be read, so this is the example."
}

test "code that goes back to its old address isn't reported as moved" {
  tab = open_game(
    visit.tiny_game.replace("hero 400 at 1", "hero 400 at 3").replace("1:$0590", "1:$0400")
  )
  resize(tab, "cave_map", "600")
  pack_with(tab, "Fit in")
  expect tab.texts(css("#moves li")) == ["cave_map 1:$0658 → 1:$04C8"]
}
