import ./samples { art, at, code, jukebox, layout_of }

test "only a call into another switchable bank costs switches" {
  layout = layout_of([
    code("fixed", 1, at(0, 0), calls: [(1, 7)]),
    code("caller", 1, at(1, 1024), calls: [(0, 1000), (2, 200), (3, 30), (4, 5000)]),
    code("neighbor", 1, at(1, 1025)),
    code("stranger", 1, at(2, 1024)),
    code("waiting", 1, calls: [(3, 9000)]),
  ])
  expect far_links(layout) == [
    FarLink { from: 1, to: 3, kind: :call, rate: 30, bank: 2, switches: 60 },
    FarLink { from: 0, to: 1, kind: :call, rate: 7, bank: 1, switches: 14 },
  ]
  expect switches(layout) == 74
}

test "a fetch is free in its code's own bank or a fixed one, and otherwise costs two switches" {
  expect far_links(jukebox()) == [
    FarLink { from: 0, to: 3, kind: :fetch, rate: 60, bank: 2, switches: 120 },
    FarLink { from: 0, to: 1, kind: :call, rate: 5, bank: 2, switches: 10 },
    FarLink { from: 0, to: 2, kind: :fetch, rate: 5, bank: 1, switches: 10 },
  ]
  expect switches(jukebox()) == 140
}

test "a fetch isn't counted while either piece waits" {
  expect switches(layout_of([code("a", 1, at(0, 0), fetches: [(1, 5)]), art("b", 1)])) == 0
  expect switches(layout_of([code("a", 1, fetches: [(1, 5)]), art("b", 1, at(1, 1024))])) == 0
}
