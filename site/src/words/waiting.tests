import ../rules/samples { art, at, code, layout_of, pin }

test "each waiting piece has its reason" {
  layout = layout_of([
    art("huge", 1030),
    art("left", 900, pin(1, 1024)),
    art("right", 900, pin(2, 1024)),
    code("greedy", 249, reads: [1, 2]),
    code("torn", 248, reads: [1, 2]),
    code("loyal", 10, reads: [6]),
    art("map", 1024),
  ])
  expect layout.waiting().map(id => why_waiting(layout, id)) == [
    "is 6 bytes larger than a bank, so it has to be split",
    "needs 2,049 bytes in view with its data, and only 2,048 can be",
    "reads pieces that are pinned in different banks",
    "waits for map, which it reads",
    "needs 1,024 bytes where its readers can see it",
  ]
  expect excess_bytes(layout) == 265
}

test "with no more pressing reason, a note says how fetches limit the piece" {
  layout = layout_of([
    art("jingle", 10),
    art("waltz", 20),
    art("drums", 30),
    art("huge", 1030),
    code("player", 9, at(0, 0), fetches: [(0, 1), (1, 1)]),
    code("mixer", 9, at(1, 1024), fetches: [(1, 1), (2, 1), (3, 1)]),
    code("echo", 9, pin(2, 1024), fetches: [(2, 1)]),
    code("menu", 40, fetches: [(0, 1), (3, 1)]),
    code("shop", 50, reads: [2], fetches: [(0, 1)]),
  ])
  expect layout.waiting().map(id => why_waiting(layout, id)) == [
    "needs 10 bytes",
    "needs 20 bytes where mixer, which fetches it, can see it",
    "needs 30 bytes where mixer and echo, which fetch it, and its readers can see it",
    "is 6 bytes larger than a bank, so it has to be split",
    "needs 40 bytes in a fixed bank, or where it can see all that it fetches",
    "waits for drums, which it reads",
  ]
}
