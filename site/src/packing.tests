import test_tabs { css, wait }
import ./visit { figures, has_toast, open_game, pack_with, status }

with test_tabs

test "the far calls are listed, with the costliest first" {
  set_time_limit(120s)
  expect open_game().texts(css("#far-links li"))
    == ["hero → physics 120", "boot → hero 20", "boot → cave 2"]
}

// Neither hero nor cave fits beside the pins in bank 0, so the best is to put hero with physics.
test "packing saves switches, and says what it moved" {
  set_time_limit(120s)
  tab = open_game(visit.tiny_game.replace("physics 300 at", "physics 300 pinned"))
  pack_with(tab, "Pack")
  expect status(tab) == "Switches fell from 142 to 22 a second. 2 pieces moved."
  expect figures(tab)[..3] == ["22", "2,212", "1,884"]
  expect tab.texts(css("#moves li"))[0] == "hero 1:$0400 → 2:$052C"
  expect tab.count(css(".wire")) == 2

  pack_with(tab, "Pack")
  expect status(tab) == "No better packing was found, so nothing moved."
}

test "a packing can be undone and redone, and outlasts a reload" {
  set_time_limit(120s)
  tab = open_game()
  expect tab.is_disabled("Undo")
  pack_with(tab, "Pack")
  tab.press("ctrl+z")
  expect figures(tab)[0] == "142" and tab.count(css("#moves")) == 0
  tab.click("Redo")
  tab.reload()
  expect figures(tab)[0] == "22"
}

test "a pin that goes in during a packing isn't lost" {
  set_time_limit(120s)
  tab = open_game()
  tab.click("Pack")
  expect status(tab) == "Trying thousands of packings…"
  visit.select(tab, "physics")
  tab.click("Pin here")
  wait(1s)
  expect visit.whereabouts(tab) == "Pinned in bank 2 at $0400–$052B"
  expect has_toast(tab, "The project changed while it was being packed")
}

test "after a level grows among 150 sprites, one press finds it room" {
  set_time_limit(240s)
  sprites = List.filled_by(150, i => "graphics sprite{i} 128\n").join("")
  tab = open_game(
    "cartridge 4 x 16K fixed 1\ncode engine 12K pinned 0:$0000\nlevel cave 4000\n{sprites}"
  )
  pack_with(tab, "Pack")
  visit.resize(tab, "cave", "15000")
  pack_with(tab, each("Fit in", "Pack"))
  expect status(tab).starts_with("Everything fits") and figures(tab)[2] == "19,048"
  visit.select(tab, "engine")
  expect visit.whereabouts(tab) == "Pinned in bank 0 at $0000–$2FFF"
}
