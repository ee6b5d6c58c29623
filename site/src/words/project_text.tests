import ../rules/generated { any_project }
import ../rules/samples { art, at, code, layout_of, pin, spots, was_at }
import ../visit { music_game }

const heading = "cartridge 4 x 1K fixed 1\n"

test "a project reads back as it was written" {
  layout = layout_of([
    code("main", 10, pin(0, 0), reads: [2, 3], calls: [(1, 60)]),
    code("menu", 20, at(1, 1024)),
    art("font", 256, was_at(2, 1280), alignment: 256),
    art("logo", 5),
  ])
  text = """
    cartridge 4 x 1K fixed 1

    code main 10 pinned 0:$0000
      reads font logo
      calls menu 60
    code menu 20 at 1:$0400
    graphics font 256 align 256 was 2:$0500
    graphics logo 5

    """
  expect write(layout) == text
  expect read(text) == layout
  expect read(text.replace("\n", "\t# A comment.\r\n")) == layout
}

// The text has no ids, so a piece that's read gets its position as one.
fn renumbered(layout: Layout) -> List<Piece> {
  ids = layout.pieces.keys()
  layout.pieces.map((_, piece) => Piece {
    ..piece,
    reads: piece.reads.filter_map(id => ids.find(id)),
    calls: piece.calls.filter_map(call => Call { ..call, callee: try ids.find(call.callee) }),
    fetches: piece.fetches.filter_map(it => Fetch { ..it, target: try ids.find(it.target) }),
  })
}

test "any project reads back with the same pieces, links, places and pins" (seed: u32) {
  layout = any_project(seed)
  expect read(write(layout)) == layout_of(renumbered(layout), layout.cartridge)
}

test "a pin reads back from the first and the last byte of any cartridge" {
  bank_size = each(1024, 2048, 4096, 8192, 16384, 32768)
  fixed_count = each(0, 65536 / bank_size - 1)
  end = (fixed_count + 1) * bank_size
  layout = layout_of(
    [art("first", 1, pin(0, 0)), art("last", 1, pin(255, end - 1)), art("whole", 65536)],
    Cartridge { bank_size, bank_count: 256, fixed_count },
  )
  expect read(write(layout)) == layout
}

test "a piece whose size was raised by hand waits, and the others stay" {
  text =
    "{heading}level a 101 at 0:0\nlevel b 10 at 0:100\nlevel c 9 at 0:505\nlevel d 9 pinned 0:500"
  expect spots(read(text)) == [was_at(0, 0), at(0, 100), was_at(0, 505), pin(0, 500)]
}

test "a mistake is reported with its line" {
  line = each(
    "code a",
    "code 1a 5",
    "code a 0",
    "sprite a 5",
    "code a 5 align 3",
    "code a 5 at 7",
    "code a 5 pinned 0:0 at 0:9",
    "code main 5",
    "reads nobody",
    "calls main",
    "calls main 0",
    "fetches main",
    "cartridge 2 x 1K fixed 1",
  )
  expect read("{heading}code main 1\n{line}") fails Unreadable { line: some(3), .. }
}

test "the cartridge has to be there, and possible" {
  expect read("") fails Unreadable { line: none, .. }
  line = each(
    "0 x 1K fixed 0",
    "257 x 1K fixed 1",
    "4 x 3K fixed 1",
    "4 x 1K fixed 4",
    "4 x 32K fixed 2",
  )
  expect read("cartridge {line}") fails Unreadable { line: some(1), .. }
}

test "pins that clash are refused" {
  expect read("{heading}data a 9 pinned 0:0\ndata b 1 pinned 0:8") fails Unreadable {
    message: "a (pinned at 0:$0000) would overlap b (pinned at 0:$0008).",
    ..,
  }
}

test "fetches are written after the calls, and read wherever they are under their code" {
  expect write(read(music_game)) == music_game
  swapped =
    music_game.replace("calls mixer 5\n  fetches intro 5", "fetches intro 5\n  calls mixer 5")
  expect swapped != music_game and read(swapped) == read(music_game)
}

test "a wrong fetch is refused, and says why" {
  (above, line, reason) = each(
    ("fetches drums 10", "fetches mixer 1", "player fetches mixer, so that can't be code."),
    ("fetches drums 10", "fetches intro 9", "That fetch is already listed."),
    ("fetches drums 10", "reads drums", "player can't both read and fetch drums."),
    ("fetches drums 10", "fetches nobody 1", "There's no piece named nobody."),
    ("fetches waltz 7", "fetches drums 0", "A fetch happens from 1 to 1,000,000 times a second."),
    ("800 at 1:$0400", "fetches drums 1", "Reads, calls and fetches go under a piece of code."),
  )
  expect failure_of(music_game.replace(above, "{above}\n  {line}")) == reason
}

fn failure_of(text: Str) -> Text? {
  _ = read(text) catch e { return e.message }
  none
}

test "a fetch that the text puts out of reach lifts one piece, unless both are pinned" {
  apart = music_game.replace("waltz 600 at 2", "waltz 600 at 3")
  expect read(apart).waiting() == [1]
  expect read(apart.replace("mixer 200 at", "mixer 200 pinned")).waiting() == [3]
  expect failure_of(apart.replace("00 at", "00 pinned"))
    == "mixer (pinned at 2:$0400) would switch itself out to fetch waltz (pinned at 3:$0500)."
}

test "the last align on a line wins" {
  hardware = "cartridge 2 x 1K fixed 1\n\n"
  expect write(read("{hardware}data x 5 align 256 align 1")) == "{hardware}data x 5\n"
}
