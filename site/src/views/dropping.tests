import test_tabs { BrowserTab, css, wait }
import ../rules/samples { at, pin, spots }
import ../visit { figures, open_game, whereabouts }

with test_tabs

// Picks a piece up 10 pixels below its top, and holds it `y` pixels down a bank's memory.
fn hold_over(name: Str, bank: Int, y: F64, game: Str = visit.tiny_game) -> BrowserTab {
  tab = open_game(game)
  tab.resize(1400, 900)
  tab.point_at(css("[data-piece={name}]"), 20, 10)
  tab.pointer_down()
  for x in [20.0, 30.0] { tab.point_at(css("[data-bank='{bank}'] .memory"), x, y) }
  wait(100ms)
  tab
}

test "a dragged piece shows what it would save, and is pinned where it's dropped" {
  set_time_limit(120s)
  tab = hold_over("song", 3, 125)
  expect tab.texts(css(".landing")) == ["3:$0500 142 switches"]
  tab.pointer_up()
  expect whereabouts(tab) == "Pinned in bank 3 at $0500–$068F"
  expect tab.count(css(".landing")) == 0
}

test "a drop lifts the pieces that it said it would" {
  set_time_limit(120s)
  tab = hold_over("cave_map", 2, 12)
  expect tab.texts(css(".landing")) == ["2:$0400 lifts 2 pieces"]
  tab.pointer_up()
  expect tab.texts(css("#shelf .piece-link")) == ["physics", "cave"]
}

test "dropping data out of reach lifts the code that fetches it" {
  set_time_limit(120s)
  tab = hold_over("waltz", 3, 12, game: visit.music_game)
  expect tab.texts(css(".landing")) == ["3:$0400 lifts 1 piece"]
  tab.pointer_up()
  expect tab.texts(css("#shelf .piece-link")) == ["mixer"]
}

test "nothing can be dropped on a pin, and a pin can't be dragged" {
  set_time_limit(120s)
  (name, bank, reason) = each(("song", 0, "would overlap"), ("font", 3, "font is pinned."))
  tab = hold_over(name, bank, 150)
  tab.pointer_up()
  expect tab.has_text(css(".toast"), reason) and tab.is_disabled("Undo")
}

test "Escape, or letting go off the board, leaves the piece where it was" {
  set_time_limit(120s)
  tab = hold_over("song", 3, 125)
  if each(true, false) { tab.press("escape") } else { tab.point_at(css("h1"), 5, 5) }
  wait(100ms)
  tab.pointer_up()
  expect tab.count(css(".landing")) == 0 and figures(tab)[3] == "1,024"
}

const tall_game = """
  cartridge 32 x 8K fixed 1
  level cave 4000 at 1:$2000
  music song 1000 at 2:$2000
  code player 500 at 2:$2400
    reads song

  """

test "a piece that's dropped after scrolling lands in the bank that's now under the pointer" {
  set_time_limit(120s)
  tab = hold_over("cave", 2, 10, game: tall_game)
  expect tab.texts(css(".landing")) == ["2:$2000 lifts 2 pieces"]
  tab.scroll_by(css("html"), 0, 1120)
  wait(100ms)
  expect tab.texts(css(".landing")) == ["18:$2000 0 switches"]
  tab.pointer_up()
  expect spots(visit.saved_game(tab)) == [pin(18, 0x2000), at(2, 0x2000), at(2, 0x2400)]
}
