import test_tabs { css }
import ./visit { open_game }

with test_tabs

test "selected code shows its links, and the banks that it can't see" {
  set_time_limit(120s)
  tab = open_game()
  tab.click("hero in bank 1")
  expect tab.texts(css("#facts p")) == ["Code, 400 bytes", "In bank 1 at $0400–$058F"]
  expect tab.texts(css("[data-relation=reads] li")) == ["font bank 0"]
  expect tab.texts(css("[data-relation=calls] li"))
    == ["physics 60/s · bank 2", "boot 3/s · bank 0"]
  expect tab.texts(css("[data-relation=called_by] li")) == ["boot 10/s · bank 0"]
  expect tab.texts(css(".unseen strong")) == ["Bank 2", "Bank 3"]
  expect tab.texts(css(".faded")) == ["cave", "cave_map", "song"]
  expect ["far_call", "near_call", "reading"].map(kind => tab.count(css(".wire.wire-{kind}")))
    == [2, 1, 1]
}

test "a link leads to its piece, and Escape closes the details" {
  set_time_limit(120s)
  tab = open_game()
  tab.click("hero in bank 1")
  tab.click(css(".details .piece-link", text: "font"))
  expect tab.texts(css("#facts p"))
    == ["Graphics, 512 bytes, aligned to 256", "Pinned in bank 0 at $0100–$02FF"]
  expect tab.texts(css("[data-relation=read_by] li")) == ["hero bank 1"]
  expect tab.count(css(".unseen")) == 0
  tab.press("escape")
  expect tab.count(css(".details")) == 0
}

test "a bank's details account for every byte" {
  tab = open_game()
  tab.click("Bank 2")
  expect tab.texts(css("#bank-sum")) == ["700 used + 324 free = 1,024 bytes"]
  expect tab.texts(css("#spans li"))
    == ["$0400 physics 300", "$052C free 212", "$0600 song 400", "$0790 free 112"]
}

test "code that calls itself is listed at both ends, and a waiting piece has no wire" {
  set_time_limit(120s)
  tab = open_game("""
    cartridge 4 x 1K fixed 1
    code a 10 at 1:$0400
      reads d
      calls a 3
      calls b 5
      fetches e 7
    code b 10 at 0:$0000
      calls a 2
    data d 10 at 1:$0410
    data e 10
    """)
  visit.select(tab, "a")
  expect tab.texts(css(".links h3")) == ["Reads", "Calls", "Called by", "Fetches"]
  expect tab.texts(css("[data-relation=reads] li")) == ["d bank 1"]
  expect tab.texts(css("[data-relation=calls] li")) == ["a 3/s · bank 1", "b 5/s · bank 0"]
  expect tab.texts(css("[data-relation=called_by] li")) == ["a 3/s · bank 1", "b 2/s · bank 0"]
  expect tab.texts(css("[data-relation=fetches] li")) == ["e 7/s · waiting"]
  expect visit.figures(tab)[0] == "4" and tab.count(css(".wire")) == 5
  expect ["reading", "near_call", "far_call"].map(kind => tab.count(css(".wire.wire-{kind}")))
    == [1, 3, 1]
}
