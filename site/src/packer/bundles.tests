import ../rules/piece { Spot }
import ../rules/samples { art, at, code, layout_of, pin }

// Two routines read the font, and the menu fetches the song.
fn menu_game(shop: Spot, song: Spot) -> (Draft, Puzzle) {
  puzzle = Puzzle.of(layout_of([
    code("menu", 100, reads: [1], fetches: [(3, 5)]),
    art("font", 100),
    code("shop", 100, shop, reads: [1]),
    art("song", 100, song),
  ]))
  (Draft.of(puzzle), puzzle)
}

test "among waiting pieces, each kind of bundle follows its own ties" {
  (draft, puzzle) = menu_game(shop: :waiting(none), song: :waiting(none))
  expect bundle_for_fixed_bank(draft, puzzle, 0) == [1, 0]
  expect bundle_for_fixed_bank(draft, puzzle, 1) == [1]
  expect bundle_for_switchable_bank(draft, puzzle, 0) == [0, 1, 2]
  expect bundle_with_fetches(draft, puzzle, 0) == [0, 1, 3, 2]
  expect bundle_with_placed(draft, puzzle, 0, 0) == [0, 1]
  expect bundle_with_placed(draft, puzzle, 0, 1) == [0, 1, 2]
}

test "a placed piece is only pulled in where its tie would break, and never if it's pinned" {
  (draft, puzzle) = menu_game(shop: pin(1, 1024), song: at(2, 1024))
  expect [0, 1, 2].map(bank => keeps_ties(draft, puzzle, [0, 1], bank)) == [true, false, false]
  expect bundle_with_fetches(draft, puzzle, 0) == [0, 1]
  expect bundle_with_placed(draft, puzzle, 0, 0) == [0, 1]
  expect bundle_with_placed(draft, puzzle, 0, 1) == [0, 1, 3]
  expect bundle_with_placed(draft, puzzle, 0, 2) is none
}

test "a bundle may fill a bank, but only one that follows reads alone may be larger" {
  more = each(0, 1)
  puzzle = Puzzle.of(layout_of([code("loader", 24 + more, reads: [1]), art("map", 1000)]))
  draft = Draft.of(puzzle)
  expect bundle_for_switchable_bank(draft, puzzle, 0) == [0, 1]
  expect (bundle_with_fetches(draft, puzzle, 0) is none) == (more == 1)
  expect (bundle_with_placed(draft, puzzle, 0, 1) is none) == (more == 1)
}
