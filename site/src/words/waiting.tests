import ../rules/samples { art, code, layout_of, pin }

test "each waiting piece has its reason" {
  layout = layout_of([
    art("huge", 1030),
    art("left", 900, pin(1, 1024)),
    art("right", 900, pin(2, 1024)),
    code("greedy", 249, reads: [1, 2]),
    code("torn", 248, reads: [1, 2]),
    code("loyal", 10, reads: [6]),
    art("map", 1024),
  ])
  expect layout.waiting().map(id => why_waiting(layout, id)) == [
    "is 6 bytes larger than a bank, so it has to be split",
    "needs 2,049 bytes in view with its data, and only 2,048 can be",
    "reads pieces that are pinned in different banks",
    "waits for map, which it reads",
    "needs 1,024 bytes where its readers can see it",
  ]
  expect excess_bytes(layout) == 265
}
