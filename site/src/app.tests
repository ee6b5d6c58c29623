import test_tabs { css, open_tab }
import ./visit { figures, music_game, open_game }

with test_tabs

test "a first visit shows the example" {
  tab = open_tab("/")
  expect (tab.count(css(".bank")), tab.count(css(".block"))) == (8, 35)
  expect figures(tab)[1..3] == ["49,764", "15,772"]
}

test "each bank shows its addresses, and its used and free bytes" {
  tab = open_game()
  expect figures(tab) == ["142", "2,212", "1,884", "1,024"]
  expect tab.texts(css(".bank .used")) == ["612 used", "900 used", "700 used", "0 used"]
  expect tab.texts(css(".bank .free")) == ["412 free", "124 free", "324 free", "1,024 free"]
  expect tab.texts(css(".bank strong")) == ["Bank 0 fixed", "Bank 1", "Bank 2", "Bank 3"]
  expect tab.texts(css(".bank strong + small"))[..3]
    == ["$0000–$03FF", "$0400–$07FF", "$0400–$07FF"]
}

test "a block is drawn to scale in its bank, and a far call has a wire" {
  tab = open_game()

  // The song starts halfway down the third of four banks, each of which is 448 pixels tall.
  style = tab.attribute("song in bank 2", "style") else ""
  expect ["left: 53.5%", "top: 268px", "height: 175px"].all(part => style.contains(part))

  // The costliest wire goes from the middle of hero's right side to that of physics' left.
  expect tab.count(css(".wire")) == 3
  path = tab.attribute(css(".wire:first-of-type .line"), "d") else ""
  expect path.starts_with("M 186 131.5 ") and path.ends_with(" 214 109.625")
}

test "a fetch that switches has its own kind of wire, and is marked in the sidebar" {
  set_time_limit(120s)
  tab = open_game(music_game)
  expect figures(tab)[0] == "140" and tab.count(css("#shelf")) == 0
  expect visit.status(tab).starts_with("Everything fits. Each blue wire is a fetch")
  expect tab.texts(css("#far-links li"))
    == ["player → waltz (fetch) 120", "player → mixer 10", "player → intro (fetch) 10"]
  expect tab.texts(css(".legend li:has(.wire-far_fetch)")) == ["Fetch that switches"]
  kinds = ["far_call", "near_call", "far_fetch", "near_fetch", "reading"]
  expect kinds.map(kind => tab.count(css(".wire.wire-{kind}"))) == [1, 0, 2, 0, 0]
  visit.select(tab, "waltz")
  expect kinds.map(kind => tab.count(css(".wire.wire-{kind}"))) == [0, 0, 1, 1, 0]
  visit.select(tab, "player")
  expect kinds.map(kind => tab.count(css(".wire.wire-{kind}"))) == [1, 0, 2, 1, 0]
}

test "the page fits a phone" {
  set_time_limit(120s)
  tab = open_tab("/")
  tab.resize(390, 800)
  visit.resize(tab, "belfry_map", "3000")
  expect not tab.overflows_horizontally(css("html"))
}

test "nothing panics under random use" {
  set_time_limit(240s)
  open_game().run_random_steps(120)
}
