import test_tabs { css }
import ../visit { figures, open_game, select }

with test_tabs

test "only the 60 costliest links have wires, until a piece is selected" {
  set_time_limit(120s)
  calls = List.filled_by(61, i => "calls r{i} {i + 1}\n").join("")
  routines = List.filled_by(61, i => "code r{i} 10 at 1:{0x400 + 10 * i}\n").join("")
  tab = open_game("cartridge 2 x 1K fixed 1\ncode main 10 at 0:$0000\n{calls}{routines}")
  expect figures(tab)[0] == "3,782"
  expect (tab.count(css("#far-links li")), tab.count(css(".wire"))) == (61, 60)
  expect tab.texts(css(".board .hint"))[0]
    .ends_with("The 60 costliest calls and fetches have wires.")
  select(tab, "main")
  expect tab.count(css(".wire")) == 61
}

test "a wire starts at the caller and is as thick as its rate, whichever piece is selected" {
  set_time_limit(120s)
  tab = open_game(
    "cartridge 2 x 1K fixed 1\ncode main 10 at 0:$0000\ncalls far 25\ncode far 10 at 1:$0400"
  )
  if each(false, true) { select(tab, each("main", "far")) }
  expect tab.attribute(css(".wire .line"), "stroke-width") == "1.8"

  // It starts at the right side of main, in bank 0.
  expect (tab.attribute(css(".wire .line"), "d") else "").starts_with("M 86 ")
}
