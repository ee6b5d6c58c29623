test "a newcomer takes a gap, and the others stay at home" {
  items = [
    Item { size: 10, home: 0 },
    Item { size: 10, home: 50 },
    Item { size: 20, alignment: 16 },
  ]
  expect fit(items, 0, 100) == Fit { addresses: [0, 50, 16], kept: 2 }
}

test "one piece is pushed aside, when sliding would move three" {
  items = [
    Item { size: 5, home: 15 },
    Item { size: 20, home: 35 },
    Item { size: 35, home: 55 },
    Item { size: 35 },
  ]
  expect fit(items, 0, 100) == Fit { addresses: [90, 35, 55, 0], kept: 2 }
}

test "a pin isn't pushed aside, even if that would make room" {
  expect fit([Item { size: 2, home: 49, is_pinned: true }, Item { size: 50 }], 0, 100) is none
  expect fit([Item { size: 2, home: 49 }, Item { size: 50 }], 0, 100) is not none
}

test "aligned pieces are ordered to waste the least" {
  items = [
    Item { size: 260, alignment: 256 },
    Item { size: 256, alignment: 256 },
    Item { size: 508 },
  ]
  expect fit(items, 0, 1024)?.addresses == [256, 0, 516]
}

type Small = Int where 1 <= it <= 64
type Power = Int where 0 <= it <= 6

test "a fit is aligned, inside the bank and free of overlaps" (drawn: List<(Small, Power, u8?)>) {
  items = drawn.map(((size, power, home)) => Item {
    size,
    alignment: 1 << power,
    home: home.map(it => Int(it)),
  })

  var work = 0
  quick = fit(items, 32, 288)
  found = (if each(false, true) {
    fit_exactly(items, 32, 288, quick, edit work)
  } else {
    quick
  }) else {
    expect items.sum(item => item.size + item.alignment - 1) > 256
    return
  }

  var is_taken = List.filled(288, false)
  for at, address in found.addresses {
    expect address >= 32 and address % items[at].alignment == 0
    for byte in address..address + items[at].size { expect not replace(edit is_taken[byte], true) }
  }
}

test "trying everything finds an order that the quick fit misses" {
  items = [
    Item { size: 2, home: 50, is_pinned: true, is_settled: true },
    Item { size: 30 },
    Item { size: 25 },
    Item { size: 25 },
    Item { size: 18 },
  ]
  var work = 0
  expect fit(items, 0, 100) is none
  found = fit_exactly(items, 0, 100, none, edit work) else panic("they fit")
  expect found.addresses.map(address => address < 50) == [false, false, true, true, false]
}
