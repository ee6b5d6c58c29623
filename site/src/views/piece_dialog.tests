import random
import test_tabs { BrowserTab, css, open_tab, role }
import ../visit {
  edit_piece, figures, has_toast, music_game, open_game, pack_with, problem, select, whereabouts,
}
import ../words/project_text

with test_tabs

fn pick(tab: BrowserTab, field: Str, name: Str) {
  tab.type(role(:field, field), name)
  tab.click(role(:option, name))
}

test "new code waits, and is then placed with the data that it reads" {
  set_time_limit(120s)
  tab = open_game()
  tab.click("Add piece")
  tab.type("Name", "player")
  tab.type("Size in bytes", "$40")
  tab.type("Alignment", "64")
  pick(tab, "Reads", "song")
  pick(tab, "Calls", "hero")
  tab.type("Calls a second to hero", "4")
  pick(tab, "Calls", "boot")
  tab.click("Save")
  expect whereabouts(tab) == "Waiting for a place"

  pack_with(tab, "Fit in")
  expect whereabouts(tab) == "In bank 2 at $0540–$057F"
  expect figures(tab)[..2] == ["150", "2,276"]
}

test "a form that's refused says why, and keeps what was typed" {
  set_time_limit(120s)
  (field, typed, reason) = each(
    ("Name", "my hero", "A name is letters, digits and _, and doesn't begin with a digit."),
    ("Name", "song", "There's already a piece named song."),
    ("Pinned at", "$400", "A place is a bank and an address, such as 3:$2000."),
    ("Pinned at", "4:$400", "hero (pinned at 4:$0400) would be past the last bank, which is 3."),
    (
      "Pinned at",
      "3:0",
      "hero (pinned at 3:$0000) would be outside its bank, which covers $0400–$07FF.",
    ),
    (
      "Pinned at",
      "3:$700",
      "hero (pinned at 3:$0700) would run 144 bytes past the end of its bank.",
    ),
    ("Calls a second to boot", "", "A call happens from 1 to 1,000,000 times a second."),
    ("Kind", "music", "boot calls hero, so that has to be code."),
  )
  tab = open_game()
  edit_piece(tab, "hero")
  tab.type(field, typed)
  tab.click("Save")
  expect problem(tab) == reason and tab.value(field) == typed
  tab.click("Cancel")
  expect tab.is_disabled("Undo")
}

test "a pin can be typed in, and cleared again" {
  tab = open_game()
  edit_piece(tab, "song")
  tab.type("Pinned at", "2:$0500")
  tab.click("Save")
  expect whereabouts(tab) == "Pinned in bank 2 at $0500–$068F"
  expect tab.texts(css("#shelf li")) == ["physics needs 300 bytes."]
  tab.click("Edit")
  tab.type("Pinned at", "")
  tab.click("Save")
  expect whereabouts(tab) == "In bank 2 at $0500–$068F"
}

test "a form that's left is forgotten, and one that's saved untouched changes nothing" {
  tab = open_game()
  edit_piece(tab, "hero")
  tab.type("Name", "villain")
  tab.click("Cancel")
  tab.click("Edit")
  tab.click("Save")
  expect tab.count(css("dialog")) == 0 and tab.is_disabled("Undo")
}

test "an open form can't take out a pin that another tab has put in" {
  (first, second) = (open_game(), open_tab("/"))
  edit_piece(first, "song")
  select(second, "song")
  second.click("Pin here")
  first.click("Save")
  expect problem(first).starts_with("This piece was changed in another tab.")
}

fn add_fetch(tab: BrowserTab, code: Str, target: Str, rate: Str) {
  edit_piece(tab, code)
  pick(tab, "Fetches", target)
  tab.type("Fetches a second of {target}", rate)
  tab.click("Save")
}

fn on_shelf(tab: BrowserTab) -> List<Text> { tab.texts(css("#shelf .piece-link")) }

test "a fetch is added in the form and saved, and one that isn't allowed lifts its code" {
  set_time_limit(120s)
  tab = open_game(music_game)
  add_fetch(tab, "mixer", "drums", "9")
  tab.reload()
  expect on_shelf(tab).is_empty() and figures(tab)[0] == "140"
  select(tab, "drums")
  expect tab.texts(css(".links h3")) == ["Fetched by"]
  expect tab.texts(css(".links li")) == ["player 10/s · bank 0", "mixer 9/s · bank 2"]

  add_fetch(tab, "mixer", "intro", "1")
  expect on_shelf(tab) == ["mixer"] and figures(tab)[0] == "130"
  expect tab.texts(css("[data-relation=fetches] li"))
    == ["waltz 7/s · bank 2", "drums 9/s · bank 0", "intro 1/s · bank 1"]
  tab.click("Undo")
  expect whereabouts(tab) == "In bank 2 at $0400–$04C7"
}

test "the form refuses a wrong fetch, and says why" {
  set_time_limit(120s)
  tab = open_game(music_game)
  edit_piece(tab, "mixer")
  pick(tab, "Reads", "waltz")
  tab.click("Save")
  expect problem(tab) == "mixer can't both read and fetch waltz."
  tab.type("Fetches a second of waltz", "0")
  tab.click("Save")
  expect problem(tab) == "A fetch happens from 1 to 1,000,000 times a second."
  tab.click("Cancel")
  expect tab.is_disabled("Undo")
}

test "what's fetched can't become code, and code that becomes data loses its fetches" {
  set_time_limit(120s)
  tab = open_game(music_game)
  edit_piece(tab, "intro")
  tab.type("Kind", "code")
  tab.click("Save")
  expect problem(tab) == "player fetches intro, so that can't be code."
  tab.click("Cancel")
  edit_piece(tab, "player")
  tab.type("Kind", "level")
  tab.click("Save")
  expect figures(tab)[0] == "0" and tab.count(css(".links")) == 0
}

fn pin_at(tab: BrowserTab, name: Str, place: Str) {
  edit_piece(tab, name)
  tab.type("Pinned at", place)
  tab.click("Save")
}

test "pinning data away from code that fetches it lifts that code, unless it's pinned too" {
  set_time_limit(120s)
  tab = open_game(music_game)
  pin_at(tab, "waltz", "3:$0400")
  expect on_shelf(tab) == ["mixer"] and figures(tab)[0] == "130"

  tab.click("Undo")
  select(tab, "mixer")
  tab.click("Pin here")
  before = visit.saved_game(tab)
  pin_at(tab, "waltz", "3:$0400")
  expect problem(tab)
    == "mixer (pinned at 2:$0400) would switch itself out to fetch waltz (pinned at 3:$0400)."
  expect visit.saved_game(tab) == before
}

test "pinning code away from what it fetches lifts that data, and Fit in brings it along" {
  set_time_limit(120s)
  tab = open_game(music_game)
  pin_at(tab, "mixer", "3:$0400")
  expect tab.texts(css("#shelf li"))
    == ["waltz needs 600 bytes where mixer, which fetches it, can see it."]
  expect figures(tab)[0] == "20"
  pack_with(tab, "Fit in")
  tab.press("escape")
  expect tab.texts(css("#moves li")) == ["waltz 2:$0500 → 3:$04C8"] and figures(tab)[0] == "140"
}

test "a rate is on one line with its piece's name, even on a phone" {
  set_time_limit(120s)
  tab = open_game(music_game)
  tab.resize(390, 800)
  edit_piece(tab, "mixer")
  expect tab.bounding_box(css(".rate")).height < 50.0
}

const cave_game = """
  cartridge 4 x 1K fixed 1
  code loader 100 at 1:$0400
  graphics cave_map 100 at 3:$0500
  level cave 500 at 2:$0400
  code other 50 at 3:$0400

  """

fn editing_loader(game: Str = cave_game) -> BrowserTab {
  tab = open_game(game)
  edit_piece(tab, "loader")
  tab
}

test "a name that's left in Reads stops Save until it's chosen" {
  set_time_limit(120s)
  tab = editing_loader()
  tab.type(role(:field, "Reads"), "cave")
  tab.press("tab")
  tab.click("Save")
  expect problem(tab) == "Reads still has “cave” typed in. Choose a piece, or clear it."
  expect visit.saved_game(tab) == project_text.read(cave_game)

  pick(tab, "Reads", "cave")
  tab.click("Save")
  expect visit.saved_game(tab).pieces[0].reads == [2] and on_shelf(tab) == ["loader"]
  pack_with(tab, "Fit in")
  tab.press("escape")
  expect tab.texts(css("#moves li")) == ["loader 1:$0400 → 2:$05F4"]
}

test "text in any link's field stops Save and Enter, until it's cleared or only spaces" {
  set_time_limit(120s)
  (is_new, field, typed, way) = each(
    (false, "Calls", "other", "Save"),
    (false, "Fetches", "cave", "Save"),
    (true, "Reads", "cave", "Save"),
    (false, "Reads", "caev", "enter"),
  )
  tab = open_game(cave_game)
  if is_new { tab.click("Add piece") } else { edit_piece(tab, "loader") }
  tab.type("Name", "owl")
  tab.type("Size in bytes", "9")
  tab.type(role(:field, field), typed)
  if way == "enter" { tab.press("enter") } else { tab.click("Save") }
  expect problem(tab) == "{field} still has “{typed}” typed in. Choose a piece, or clear it."
  expect tab.value("Name") == "owl" and tab.value(role(:field, field)) == typed
  expect visit.saved_game(tab) == project_text.read(cave_game)

  tab.type(role(:field, field), each("", "  "))
  tab.press_in("Save", "enter")
  expect tab.count(css("dialog")) == 0 and tab.is_enabled("Undo")
}

test "each field with text left in it is named, and none stops a piece that's no longer code" {
  set_time_limit(120s)
  tab = editing_loader(
    "cartridge 4 x 1K fixed 1\ncode loader 100 at 1:$0400\nlevel cave 500 at 2:$0400"
  )
  tab.type(role(:field, "Fetches"), "zz")
  tab.type(role(:field, "Reads"), "cav")
  tab.press_in("Save", "enter")
  expect problem(tab)
    == "Reads still has “cav” typed in. Fetches still has “zz” typed in. Choose a piece, or clear it."

  tab.type("Kind", "music")
  tab.press_in("Save", "enter")
  expect tab.count(css("dialog")) == 0
  expect project_text.write(visit.saved_game(tab))
    .ends_with("\nmusic loader 100 at 1:$0400\nlevel cave 500 at 2:$0400\n")
}

test "Escape keeps a name that's left in Reads, and Cancel drops it" {
  set_time_limit(120s)
  tab = editing_loader()
  tab.type(role(:field, "Reads"), "cave")
  if each(true, false) { tab.press("tab") }
  for _ in 0..3 { tab.press("escape") }
  expect tab.is_visible("Save what you've typed, or press Cancel to discard it.")
  expect tab.value(role(:field, "Reads")) == "cave"
  tab.click("Cancel")
  expect tab.count(css("dialog")) == 0 and tab.is_disabled("Undo")
}

const link_fields: List<Text> = ["Reads", "Calls", "Fetches"]

// The names that a field shows as chosen.
fn chips(tab: BrowserTab, field: Str) -> List<Text> {
  shown = tab.texts(css(".picker:has(#{field})"))[0].split_text(" ×").list()
  shown[..shown.size - 1].map(part => "{part.cut_last(' ').1 else part}")
}

test "after any use of the link fields, Save keeps every link that shows, or is refused" {
  set_time_limit(240s)
  var rng = random.new(each(0..24))
  tab = editing_loader()
  for _ in 0..=rng.below(5) {
    field = role(:field, link_fields[rng.below(3)])
    tab.type(field, ["cave_map", " oth ", "other", "cav", "zz", " ", ""][rng.below(7)])
    match rng.below(5) {
      0 => tab.press("tab")
      1 => for kind in ["music", "code"] { tab.type("Kind", kind) }
      2 => tab.press("backspace")
      else => if tab.count(css(".picker [role=option]")) > 0 { tab.press("enter") }
    }
  }

  (typed, shown) = (
    link_fields.map(field => tab.value(role(:field, field))),
    link_fields.map(field => chips(tab, field)),
  )
  tab.press_in("Save", "enter")
  for i, field in link_fields {
    expect problem(tab).contains("{field} still has “{typed[i].trim()}”") == not typed[i].is_blank()
  }

  if typed.any(text => not text.is_blank()) or shown[0].any(name => shown[2].has(name)) {
    expect link_fields.map(field => tab.value(role(:field, field))) == typed
    expect link_fields.map(field => chips(tab, field)) == shown and tab.is_disabled("Undo")
    return
  }

  pieces = visit.saved_game(tab).pieces
  saved = [
    pieces[0].reads,
    pieces[0].calls.map(it => it.callee),
    pieces[0].fetches.map(it => it.target),
  ]
  expect saved.map(ids => ids.map(id => "{pieces[id].name}")) == shown
  expect tab.count(css("dialog")) == 0
}

test "a whole name and Enter chooses that piece, and part of one chooses the first match" {
  set_time_limit(240s)
  (field, more, typed, chosen) = each(
    ("Reads", "", "cave", "cave"),
    ("Fetches", "", "cave", "cave"),
    ("Reads", "", "cav", "cave_map"),
    ("Reads", "data Cave 10", "Cave", "Cave"),
    ("Reads", "data Cave 10", "cave", "cave"),
    ("Calls", "code oth 10", " oth ", "oth"),
  )
  tab = editing_loader("{cave_game}{more}")
  tab.type(role(:field, field), typed)
  tab.press("enter")
  tab.press_in("Save", "enter")
  expect tab.texts(css("[data-relation={field.lower_ascii()}] .piece-link")) == [chosen]
}

// Each is part of another, or differs from one only by its case.
const alike_names: List<Text> = ["a", "A", "ab", "Ab", "aB", "ba", "aba", "a_b", "b"]

test "whatever the pieces are called, a whole name and Enter never chooses another" {
  set_time_limit(240s)
  var rng = random.new(each(0..3)), names = copy alike_names
  rng.shuffle(edit names)
  code_names = names.filter(_ => rng.chance(0.4))
  lines = names.map(name => "{if code_names.has(name) { "code" } else { "data" }} {name} 1\n")
  tab = editing_loader("cartridge 4 x 1K fixed 1\ncode loader 1 at 0:$0000\n{lines.join("")}")
  field = link_fields[each(0..3)]

  // Some of these have been chosen already, and some are of a kind that the field doesn't take.
  var chosen = List<Text>()
  for _ in 0..12 {
    name = names[rng.below(names.size)]
    offered = names.filter(it => code_names.has(it) == (field == "Calls") and not chosen.has(it))
    others = offered.filter(it => it != name and it.lower_ascii().contains(name.lower_ascii()))
    tab.type(role(:field, field), if rng.chance(0.5) { name } else { " {name} " })
    reason = if chosen.has(name) { "is already chosen" } else { "can't go in {field}" }
    first = if offered.has(name) { name } else { "{name} {reason}" }
    expect tab.texts(css(".picker [role=option]"))
      == if offered.has(name) or not others.is_empty() { [first] + others } else { [] }
    tab.press("enter")
    if offered.has(name) { chosen.push(name) }
    expect chips(tab, field) == chosen
  }
}

test "the arrows still reach a longer name, whether or not the whole one is offered" {
  set_time_limit(120s)
  tab = editing_loader()
  is_chosen = each(false, true)
  if is_chosen { pick(tab, "Reads", "cave") }
  tab.type(role(:field, "Reads"), "cave")
  tab.press("down")
  tab.press("enter")
  expect chips(tab, "Reads").join(" ") == if is_chosen { "cave cave_map" } else { "cave_map" }
}

test "Enter on the name of a piece that can't go in the field says so" {
  set_time_limit(120s)
  tab = editing_loader("{cave_game}code cave_loader 10")
  tab.type(role(:field, "Calls"), "cave")
  tab.press("enter")
  expect chips(tab, "Calls").is_empty() and has_toast(tab, "cave can't go in Calls.")
}
