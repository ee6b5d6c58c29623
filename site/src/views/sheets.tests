import test_tabs { BrowserTab, css, open_tab }
import ../visit { figures, music_game, open_game, pack_with, resize }
import ../words/placement_table { Format }
import ../words/project_text

with test_tabs

test "the list has each piece's size and place, and marks those that wait" {
  tab = open_game()
  resize(tab, "song", "900")
  expect tab.texts(css("tbody td:nth-child(3)"))
    == ["100", "512", "400", "300", "200", "300", "900"]
  expect tab.texts(css("tbody tr:nth-child(3) > *"))
    == ["hero", "Code", "400", "1", "1", "$0400", "Placed", "font"]
  expect tab.texts(css("tbody td:nth-child(4)"))[..2] == ["1", "256"]
  expect tab.texts(css("tbody td:nth-child(5)"))[..6] == ["0", "0", "1", "2", "1", "1"]
  expect tab.texts(css("tbody td:nth-child(7)"))
    == ["Pinned", "Pinned", "Placed", "Placed", "Placed", "Placed", "Waiting"]
}

// The link holds both the square and the name, and each line of it is about 20 pixels tall.
fn is_on_one_line(tab: BrowserTab, name: Str) -> Bool {
  tab.bounding_box(css("tbody .piece-link:has(.swatch)", text: name)).height < 30.0
}

test "on a phone, the list has a name on one line with its square" {
  set_time_limit(120s)
  tab = open_tab("/")
  tab.resize(390, 800)
  for name in ["main_loop", "draw_sprites", "sound_effects"] { expect is_on_one_line(tab, name) }
  expect not tab.overflows_horizontally(css("html"))
}

test "a name of any length is whole in the list, and never widens the page" {
  set_time_limit(120s)
  longest = "level_2_".repeat(25)
  names = [1, 5, 12, 30, 200].map(length => longest.first_bytes(length))
  lines = names.map(name => "data {name} 9\n").join("")
  tab = open_game("cartridge 2 x 1K fixed 1\n{lines}code loader 9\nreads {names.join(" ")}")
  for width in [320, 390, 768, 1280] {
    tab.resize(width, 800)
    for name in names { expect is_on_one_line(tab, name) }
    expect not tab.overflows_horizontally(css("html, tbody tr > *"))
  }
}

test "the table is held back while a piece waits, and can be copied once it's placed" {
  set_time_limit(120s)
  tab = open_game()
  tab.click("Placement table")
  resize(tab, "song", "900")
  expect tab.is_visible("There's no table until every piece has a place.")

  pack_with(tab, "Fit in")
  tab.click("CSV")
  tab.click("Copy code")
  expect tab.copied() == """
    name,kind,bank,start,end,size,rom_offset,pinned
    boot,code,0,0x0000,0x0063,100,0x000000,yes
    font,graphics,0,0x0100,0x02FF,512,0x000100,yes
    hero,code,1,0x0400,0x058F,400,0x000400,no
    cave,code,1,0x0590,0x0657,200,0x000590,no
    cave_map,level,1,0x0658,0x0783,300,0x000658,no
    physics,code,2,0x0400,0x052B,300,0x000800,no
    song,music,3,0x0400,0x0783,900,0x000C00,no

    """
  tab.click("Download")
  expect tab.downloads().map(file => file.name) == ["placement.csv"]
}

test "each format's download is the table of the project as it now stands" {
  set_time_limit(120s)
  tab = open_game()
  tab.click("Placement table")
  resize(tab, "song", "300")
  resized = project_text.read(visit.tiny_game.replace("song 400", "song 300"))
  for at, format in Format.all {
    tab.click(format.label)
    tab.click("Download")
    file = tab.downloads()[at]
    expect file.name == format.file_name
    expect file.body.utf8_lossy() == placement_table.write(resized, format)
  }
}

test "the switch list is held back while a piece waits, and forgets one that's deleted" {
  set_time_limit(120s)
  tab = open_game(music_game)
  tab.click("Placement table")
  tab.click("Switches")
  tab.click("Download")
  heading = "from,to,kind,bank,switches\n"
  expect tab.downloads().map(file => (file.name, file.body.utf8_lossy())) == [
    (
      "switches.csv",
      "{heading}player,waltz,fetch,2,120\nplayer,intro,fetch,1,10\nplayer,mixer,call,2,10\n",
    ),
  ]

  resize(tab, "intro", "1,025")
  expect tab.texts(css("#shelf .piece-link")) == ["intro"] and figures(tab)[0] == "130"
  expect tab.is_visible("There's no table until every piece has a place.")
  expect not tab.is_visible("Switches")

  tab.click("Delete")
  expect not project_text.write(visit.saved_game(tab)).contains("intro")
  tab.click("Copy code")
  expect tab.copied() == "{heading}player,waltz,fetch,2,120\nplayer,mixer,call,2,10\n"
}

test "all five forms of the table can be chosen on a small phone" {
  set_time_limit(120s)
  tab = open_game(music_game)
  tab.resize(320, 700)
  tab.click("Placement table")
  tab.click("Switches")
  expect not tab.overflows_horizontally(css("html, .sheets"))
}
