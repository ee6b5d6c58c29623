import ../rules/samples { art, code, layout_of, pin }

fn is_hopeless_with(pieces: [Piece]) -> Bool { Puzzle.of(layout_of(pieces)).is_hopeless() }

// A game that was wrongly called hopeless wouldn't be packed afresh.
test "a game that just fits isn't hopeless, and it is with one more byte" {
  more = each(0, 1)
  games = [
    List.filled_by(8, i => art("p{i}", 512 + if i == 0 { more } else { 0 })),
    List.filled_by(5, i => art("p{i}", 512 + more)),
    List.filled_by(4, i => art("p{i}", 1, pin(i, min(i, 1) * 1024))) + [art("big", 1023 + more)],
    [code("reader", 24 + more, reads: [1, 2]), art("font", 1024), art("map", 1000)],
  ]
  expect games.map(pieces => is_hopeless_with(pieces)) == List.filled(4, more == 1)
}
