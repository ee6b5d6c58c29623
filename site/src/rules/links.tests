import ./samples { art, code, layout_of }

test "a piece's own links come first, and then the reads, calls and fetches that it gets" {
  layout = layout_of([
    code("player", 1, calls: [(0, 3), (1, 5)], fetches: [(2, 7)]),
    code("mixer", 1, reads: [2]),
    art("song", 1),
  ])
  expect links_of(layout, 0) == [
    Link { from: 0, to: 0, kind: :trip(:call, 3), is_outgoing: true },
    Link { from: 0, to: 1, kind: :trip(:call, 5), is_outgoing: true },
    Link { from: 0, to: 2, kind: :trip(:fetch, 7), is_outgoing: true },
    Link { from: 0, to: 0, kind: :trip(:call, 3), is_outgoing: false },
  ]
  expect links_of(layout, 1).map(link => link.other_end()) == [2, 0]
  expect links_of(layout, 2) == [
    Link { from: 1, to: 2, kind: :read, is_outgoing: false },
    Link { from: 0, to: 2, kind: :trip(:fetch, 7), is_outgoing: false },
  ]
}
