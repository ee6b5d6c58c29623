import ./samples { at, code, layout_of }

test "only a call into another switchable bank costs switches" {
  layout = layout_of([
    code("fixed", 1, at(0, 0), calls: [(1, 7)]),
    code("caller", 1, at(1, 1024), calls: [(0, 1000), (2, 200), (3, 30), (4, 5000)]),
    code("neighbor", 1, at(1, 1025)),
    code("stranger", 1, at(2, 1024)),
    code("waiting", 1, calls: [(3, 9000)]),
  ])
  expect far_calls(layout) == [
    FarCall { caller: 1, callee: 3, switches: 60 },
    FarCall { caller: 0, callee: 1, switches: 14 },
  ]
  expect switches(layout) == 74
}
