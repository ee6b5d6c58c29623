import random
import test_tabs { BoundingBox, BrowserTab, css, wait }
import ../rules/samples { at, pin, spots }
import ../visit { figures, has_toast, open_game, whereabouts }
import ../words/entries

with test_tabs

// Picks a piece up 10 pixels below its top, and holds it `y` pixels down a bank's memory.
fn hold_over(name: Str, bank: Int, y: F64, game: Str = visit.tiny_game) -> BrowserTab {
  tab = open_game(game)
  tab.resize(1400, 900)
  tab.point_at(css("[data-piece={name}]"), 20, 10)
  tab.pointer_down()
  for x in [20.0, 30.0] { tab.point_at(css("[data-bank='{bank}'] .memory"), x, y) }
  wait(100ms)
  tab
}

test "a dragged piece shows what it would save, and is pinned where it's dropped" {
  set_time_limit(120s)
  tab = hold_over("song", 3, 125)
  expect tab.texts(css(".landing")) == ["3:$0500 142 switches"]
  tab.pointer_up()
  expect whereabouts(tab) == "Pinned in bank 3 at $0500–$068F"
  expect tab.count(css(".landing")) == 0
}

test "a drop lifts the pieces that it said it would" {
  set_time_limit(120s)
  tab = hold_over("cave_map", 2, 12)
  expect tab.texts(css(".landing")) == ["2:$0400 lifts 2 pieces"]
  tab.pointer_up()
  expect tab.texts(css("#shelf .piece-link")) == ["physics", "cave"]
}

test "dropping data out of reach lifts the code that fetches it" {
  set_time_limit(120s)
  tab = hold_over("waltz", 3, 12, game: visit.music_game)
  expect tab.texts(css(".landing")) == ["3:$0400 lifts 1 piece"]
  tab.pointer_up()
  expect tab.texts(css("#shelf .piece-link")) == ["mixer"]
}

test "nothing can be dropped on a pin, and a pin can't be dragged" {
  set_time_limit(120s)
  (name, bank, reason) = each(("song", 0, "would overlap"), ("font", 3, "font is pinned."))
  tab = hold_over(name, bank, 150)
  tab.pointer_up()
  expect has_toast(tab, reason) and tab.is_disabled("Undo")
}

test "Escape, or letting go off the board, leaves the piece where it was" {
  set_time_limit(120s)
  tab = hold_over("song", 3, 125)
  if each(true, false) { tab.press("escape") } else { tab.point_at(css("h1"), 5, 5) }
  wait(100ms)
  tab.pointer_up()
  expect tab.count(css(".landing")) == 0 and figures(tab)[3] == "1,024"
}

const tall_game = """
  cartridge 32 x 8K fixed 1
  level cave 4000 at 1:$2000
  music song 1000 at 2:$2000
  code player 500 at 2:$2400
    reads song

  """

test "a piece that's dropped after scrolling lands in the bank that's now under the pointer" {
  set_time_limit(120s)
  tab = hold_over("cave", 2, 10, game: tall_game)
  expect tab.texts(css(".landing")) == ["2:$2000 lifts 2 pieces"]
  tab.scroll_by(css("html"), 0, 1120)
  wait(100ms)
  expect tab.texts(css(".landing")) == ["18:$2000 0 switches"]
  tab.pointer_up()
  expect spots(visit.saved_game(tab)) == [pin(18, 0x2000), at(2, 0x2000), at(2, 0x2400)]
}

// The bank whose chip the browser shows at a point of the window.
fn bank_shown_at(tab: BrowserTab, x: F64, y: F64, window: (Int, Int)) -> Int? {
  point = BoundingBox { x, y, width: 0.01, height: 0.01 }
  if x >= F64(window.0) or y >= F64(window.1) { return none }
  if tab.bounding_boxes(css(".details")).any(box => box.overlaps(point)) { return none }
  tab.bounding_boxes(css(".bank")).find_where(box => box.overlaps(point))
}

test "whatever moves during a drag, the outline and the drop are under the pointer" {
  set_time_limit(240s)
  var rng = random.new(each(0..8)), width = 1400, height = 900
  tab = open_game(tall_game)
  tab.resize(width, height)
  visit.select(tab, "cave")
  tab.point_at(css("[data-piece=cave]"), 20, 10)
  tab.pointer_down()
  var x = 0.0, y = 0.0
  for step in 0..12 {
    match if step == 0 { 0 } else { rng.below(5) } {
      0 | 1 => {
        (x, y) = (F64(rng.below(width)) + 0.5, F64(rng.below(height)) + 0.5)
        tab.point_at(css("html"), x, y - tab.bounding_box(css("html")).y)
      }
      2 | 3 => tab.scroll_by(css("html"), 0, F64(rng.below(1400) - 600))
      else => {
        (width, height) = ([850, 1000, 1400][rng.below(3)], 500 + rng.below(400))
        tab.resize(width, height)
      }
    }

    wait(100ms)
    shown = tab.texts(css(".landing strong")).first().map(text => entries.place(text).bank)
    expect (step, shown.map(bank => Int(bank))) == (step, bank_shown_at(tab, x, y, (width, height)))

    // It's held 10 pixels below its top, and may snap by 14. A bank's ends stop it.
    if shown is some(bank) {
      (outline, memory) =
        (tab.bounding_box(css(".landing")), tab.bounding_box(css("[data-bank='{bank}'] .memory")))
      wanted = (y - 10.0).clamp(memory.y, memory.y + memory.height - outline.height)
      expect (outline.y - wanted).abs() <= 15.0
    }
  }

  promised = tab.texts(css(".landing strong")).first().map(text => entries.place(text))
  tab.pointer_up()
  match promised {
    some(place) => expect visit.saved_game(tab).pieces[0].spot == :pinned(place)
    none => expect tab.is_disabled("Undo")
  }
}

test "scrolling that leaves the pointer between two rows changes nothing" {
  set_time_limit(120s)
  tab = hold_over("cave", 2, 10, game: tall_game)
  tab.scroll_by(css("html"), 0, 494)
  tab.pointer_up()
  expect tab.count(css(".landing")) == 0 and tab.is_disabled("Undo")
}

test "a finger that rests on a piece pins it" {
  set_time_limit(120s)
  tab = test_tabs.open_blank_tab()
  tab.add_touch_screen()
  tab.visit("/")
  tab.finger_down(css("[data-piece=belfry_map]"), 20, 10)
  wait(1s)
  tab.finger_up()
  expect whereabouts(tab) == "Pinned in bank 1 at $2000–$27BB"
}
