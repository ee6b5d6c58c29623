import test_tabs { BrowserTab, css, open_tab, wait }
import ./visit {
  figures, has_toast, open_game, open_project_text, saved_game, select, status, whereabouts,
}
import ./words/placement_table { Format }
import ./words/project_text

with test_tabs

const roomy_game = """
  cartridge 8 x 1K fixed 1

  code player 400 at 0:$0000
    calls mixer 5
    fetches intro 5
    fetches waltz 60
  code mixer 200 at 5:$0400
    fetches waltz 7
  music intro 800 at 1:$0400
  music waltz 600 at 5:$0500
  graphics tiles 256 align 256 at 7:$0600

  """

const closed_game = """
  cartridge 4 x 1K fixed 1

  code player 400 at 0:$0000
    calls mixer 5
    fetches intro 5
    fetches waltz 60
  code mixer 200 at 2:$0400
    fetches waltz 7
  music intro 800 at 1:$0400
  music waltz 600 at 2:$0500
  graphics tiles 256 align 256 at 3:$0600

  """

fn drop_banks(tab: BrowserTab) { visit.choose_from_menu(tab, "Drop empty banks") }

fn is_saved_as(tab: BrowserTab, text: Str) -> Bool { saved_game(tab) == project_text.read(text) }

test "the empty banks go, and the board, the figures, the moves and the text follow" {
  set_time_limit(120s)
  tab = open_game(roomy_game)
  expect figures(tab)[..3] == ["140", "2,256", "5,936"]
  tab.click("Bank 7")
  drop_banks(tab)
  expect status(tab) == "4 empty banks were dropped. 3 pieces moved."
  expect not tab.screen().lower_ascii().contains("bank 7") and tab.count(css(".details")) == 0
  expect tab.is_visible("4 × 1K banks") and figures(tab)[..3] == ["140", "2,256", "1,840"]
  expect tab.texts(css(".bank strong")) == ["Bank 0 fixed", "Bank 1", "Bank 2", "Bank 3"]
  expect tab.texts(css(".bank .used")) == ["400 used", "800 used", "800 used", "256 used"]
  expect tab.texts(css("tbody td:nth-child(5)")) == ["0", "2", "1", "2", "3"]
  expect tab.texts(css("#moves li"))
    == ["mixer 5:$0400 → 2:$0400", "waltz 5:$0500 → 2:$0500", "tiles 7:$0600 → 3:$0600"]
  open_project_text(tab)
  expect tab.value("Project text") == closed_game
}

test "a drop outlasts a reload" {
  set_time_limit(120s)
  tab = open_game(roomy_game)
  drop_banks(tab)
  tab.reload()
  tab.click("Placement table")
  tab.click("CSV")
  tab.click("Download")
  tab.click("Switches")
  tab.click("Download")
  files = tab.downloads().map(file => file.body.utf8_lossy())
  expect files[0].ends_with("\ntiles,graphics,3,0x0600,0x06FF,256,0x000E00,no\n")
  expect files[1] == """
    from,to,kind,bank,switches
    player,waltz,fetch,2,120
    player,intro,fetch,1,10
    player,mixer,call,2,10

    """
}

test "all five forms of a table that's already open follow a drop" {
  set_time_limit(120s)
  tab = open_game(roomy_game)
  tab.click("Placement table")
  drop_banks(tab)
  for at, format in Format.all {
    tab.click(format.label)
    tab.click("Download")
    expect tab.downloads()[at].body.utf8_lossy()
      == placement_table.write(project_text.read(closed_game), format)
  }
}

test "a second drop finds nothing, and one Undo takes the first back" {
  set_time_limit(120s)
  tab = open_game(roomy_game)
  for _ in 0..2 { drop_banks(tab) }
  expect has_toast(tab, "There's nothing to drop.") and tab.count(css("#moves li")) == 3
  tab.click("Undo")
  expect is_saved_as(tab, roomy_game) and tab.is_disabled("Undo")
  expect (tab.count(css(".bank")), tab.count(css("#moves"))) == (8, 0)
  tab.click("Redo")
  expect is_saved_as(tab, closed_game) and tab.count(css(".bank")) == 4
}

test "a drop is refused while a piece waits" {
  set_time_limit(120s)
  game = "{roomy_game}data extra 50"
  tab = open_game(game)
  drop_banks(tab)
  expect has_toast(tab, "No banks were dropped, since 1 piece is waiting and may need the room.")
  expect is_saved_as(tab, game) and tab.count(css(".bank")) == 8 and tab.is_disabled("Undo")
}

test "an empty fixed bank stays, and needs no reason" {
  set_time_limit(120s)
  main = "code main 100 at 1:$0400"
  tab = open_game("cartridge 6 x 1K fixed 2\n{main}\nlevel map 500 at 4:$0800")
  drop_banks(tab)
  expect is_saved_as(tab, "cartridge 3 x 1K fixed 2\n{main}\nlevel map 500 at 2:$0800")
  expect status(tab) == "3 empty banks were dropped. 1 piece moved."
  expect tab.texts(css(".bank .used")) == ["0 used", "100 used", "500 used"]
}

test "the page says why the only switchable bank stays" {
  set_time_limit(120s)
  (game, left, dropped) = each(("1K fixed 1\ncode main 100 at 0:$0000", 2, 2), ("1K fixed 0", 1, 3))
  tab = open_game("cartridge 4 x {game}")
  drop_banks(tab)
  expect is_saved_as(tab, "cartridge {left} x {game}") and tab.count(css("#moves")) == 0
  why = "1 empty bank stays, since a cartridge needs one switchable bank."
  expect status(tab) == "{dropped} empty banks were dropped. {why} 0 pieces moved."
}

test "the largest cartridge can fall to one full bank" {
  set_time_limit(120s)
  tab = open_game("cartridge 256 x 32K fixed 0\nlevel last 32K at 255:$0000")
  drop_banks(tab)
  expect is_saved_as(tab, "cartridge 1 x 32K fixed 0\nlevel last 32K at 0:$0000")
  expect status(tab) == "255 empty banks were dropped. 1 piece moved." and figures(tab)[2] == "0"
}

test "a pin keeps the empty banks below it, until it's taken out" {
  set_time_limit(120s)
  tab = open_game(roomy_game.replace("600 at", "600 pinned"))
  select(tab, "waltz")
  drop_banks(tab)
  why = "3 empty banks stay, since waltz is pinned in bank 5, and pins never shift."
  expect status(tab) == "1 empty bank was dropped. {why} 1 piece moved."
  expect whereabouts(tab) == "Pinned in bank 5 at $0500–$0757"
  expect tab.texts(css("#moves li")) == ["tiles 7:$0600 → 6:$0600"]
  drop_banks(tab)
  expect has_toast(tab, "There's nothing to drop. {why}")

  tab.click("Unpin")
  drop_banks(tab)
  expect is_saved_as(tab, closed_game) and whereabouts(tab) == "In bank 2 at $0500–$0757"
}

test "a bank's details stay open only if it keeps its number" {
  set_time_limit(120s)
  (bank, shown) = each(("Bank 1", 1), ("Bank 2", 0), ("Bank 5", 0))
  tab = open_game(roomy_game)
  tab.click(bank)
  drop_banks(tab)
  expect tab.count(css(".details")) == shown
  tab.click("Undo")
  expect tab.count(css(".details")) == shown
}

test "a drop shows in another tab, and doesn't erase a pin that this tab missed" {
  set_time_limit(120s)
  (first, second) = (open_game(roomy_game), open_tab("/"))
  pinned = roomy_game.replace("600 at", "600 pinned")
  first.store(:local, "project", visit.as_saved(pinned), is_heard: false)
  drop_banks(first)
  expect has_toast(first, "The project was changed in another tab") and is_saved_as(first, pinned)
  second.click("Bank 7")
  drop_banks(first)
  expect (second.count(css(".bank")), second.count(css(".details"))) == (7, 0)
}

test "a packing that was running doesn't bring the banks back" {
  set_time_limit(120s)
  tab = open_game(roomy_game)
  tab.click("Pack")
  drop_banks(tab)
  wait(1s)
  expect is_saved_as(tab, closed_game) and status(tab).starts_with("4 empty banks were dropped.")
  expect has_toast(tab, "The project changed while it was being packed")
}

test "a pin with a long name doesn't widen the page" {
  set_time_limit(120s)
  tab = open_game("cartridge 4 x 1K fixed 1\ndata {"level_2_".repeat(25)} 9 pinned 2:$0400")
  tab.resize(320, 700)
  for _ in 0..2 { drop_banks(tab) }
  expect status(tab).contains("level_2_") and has_toast(tab, "level_2_")
  expect not tab.overflows_horizontally(css("html, #status, .toast"))
}

test "a drop's report replaces a packing's, and comes back with Redo" {
  set_time_limit(120s)
  tab = open_game("""
    cartridge 4 x 1K fixed 0
    code a 100 pinned 0:$0000
      calls b 30
    code b 100 at 1:$0000
    music song 1000 at 3:$0000
    """)
  visit.pack_with(tab, "Pack")
  expect status(tab) == "Switches fell from 60 to 0 a second. 1 piece moved."

  (dropped, move) = ("2 empty banks were dropped. 1 piece moved.", "song 3:$0000 → 1:$0000")
  drop_banks(tab)
  expect status(tab) == dropped and tab.texts(css("#moves li")) == [move]
  tab.click("Undo")
  expect status(tab) == "Everything fits, and no call switches banks."
  expect tab.count(css("#moves")) == 0
  tab.click("Redo")
  expect status(tab) == dropped and tab.texts(css("#moves li")) == [move]
}
