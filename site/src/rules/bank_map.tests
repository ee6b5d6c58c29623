import ./samples { art, at, layout_of, pin, was_at }

test "a bank lists its pieces and its gaps in order" {
  layout = layout_of([
    art("last", 48, pin(1, 2000)),
    art("first", 100, at(1, 1030)),
    art("elsewhere", 10, at(2, 1024)),
    art("waiting", 10, was_at(1, 1500)),
  ])
  map = map_bank(layout, 1)
  expect map.spans == [
    Span { address: 1024, size: 6 },
    Span { address: 1030, size: 100, owner: 1 },
    Span { address: 1130, size: 870 },
    Span { address: 2000, size: 48, owner: 0 },
  ]
  expect (map.used, map.free, map.largest_gap()) == (148, 876, 870)
}

test "a bank may be empty, or full" {
  layout = layout_of([art("whole", 1024, at(0, 0))])
  expect map_bank(layout, 3).spans == [Span { address: 1024, size: 1024 }]
  expect map_bank(layout, 0).largest_gap() == 0
}
