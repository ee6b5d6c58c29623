import ../rules/edits
import ../rules/layout { Layout }
import ../rules/samples { art, code, layout_of, pin }

fn placed(layout: Layout, seed: Int) -> Layout {
  puzzle = Puzzle.of(layout)
  var draft = Draft.of(puzzle), rng = random.new(seed)
  place_waiting(edit draft, puzzle, :fewest_switches, edit rng)
  expect draft.find_addresses(puzzle) is not none
  edits.rearranged(layout, draft.places(puzzle))
}

test "data that's read from two banks goes to the fixed one" (seed: u8) {
  layout = layout_of([
    art("font", 100),
    code("menu", 10, pin(1, 1024), reads: [0]),
    code("shop", 10, pin(2, 1024), reads: [0]),
  ])
  expect placed(layout, seed).pieces[0].place()?.bank == 0
}

test "code follows its pinned data" (seed: u8) {
  layout = layout_of([code("player", 24, reads: [1]), art("song", 1000, pin(3, 1024))])
  expect placed(layout, seed).pieces[0].spot == samples.at(3, 2024)
}

test "code waits if its data fits nowhere" (seed: u8) {
  layout = layout_of([code("player", 24, reads: [1]), art("song", 1025), art("logo", 5)])
  expect placed(layout, seed).waiting() == [0, 1]
}

test "code that fetches still waits if what it reads fits nowhere" (seed: u8) {
  layout = layout_of([
    code("player", 24, reads: [1], fetches: [(2, 5)]),
    art("huge", 5000),
    art("song", 5),
  ])
  expect placed(layout, seed).waiting() == [0, 1]
}
