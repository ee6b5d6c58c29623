// Finds addresses for the pieces that have been given to one bank.

// `home` is the address that the piece last had in this bank. A pinned piece always has one.
// `is_settled` is false of a piece that was waiting, or in another bank.
pub data Item {
  size: Int,
  alignment: Int = 1,
  home: Int? = none,
  is_pinned: Bool = false,
  is_settled: Bool = false,
}

// An address for each item. `kept` items are at home, and `undisturbed` of those are settled ones.
pub data Fit { addresses: List<Int>, kept: Int, undisturbed: Int = 0 }

// Keeps as many items at home as it can, and the settled ones above all. It tries a few good orders
// and not every one, so it may miss a very tight fit.
pub fn fit(items: [Item], start: Int, end: Int) -> Fit? {
  loose = List.filled_by(items.size, at => at).filter(at => not items[at].is_pinned)
  pinned = Strip.with_pins(items, start, end)
  by_home = loose.sorted_by(at => items[at].home else end)
  by_size = loose.sorted_by(at => -items[at].size)

  gentle = [squeeze(pinned, items, by_size), fill(pinned, items, by_home)]
  if gentle.filter_map(found => found).max_by(found => (found.undisturbed, found.kept))
      is some(best) {
    return best
  }

  by_alignment = by_size.sorted_by(at => (-items[at].alignment, items[at].padding()))
  if fill(pinned, items, by_alignment) is some(found) { return found }
  fill(pinned, items, by_size)
}

fn align_up(address: Int, alignment: Int) -> Int { address.ceil_div(alignment) * alignment }

// The bytes that are lost if another item of the same alignment comes next.
fn Item.padding(self) -> Int { align_up(@size, @alignment) - @size }

// Puts each item in the lowest gap that takes it.
fn fill(take strip: Strip, items: [Item], order: [Int]) -> Fit? {
  for at in order {
    _ = strip.put(at, items[at], try strip.first_gap(items[at]), is_firm: true)
  }

  strip.to_fit(items)
}

// Sends the items home, and finds room for the rest by pushing as few aside as it can. An item is
// only pushed once, so this ends.
fn squeeze(take strip: Strip, items: [Item], largest_first: [Int]) -> Fit? {
  var homeless = List<Int>()
  for at in largest_first.reversed().sorted_by(at => not items[at].is_settled) {
    if items[at].home is some(home) and strip.is_free(items[at], home) {
      _ = strip.put(at, items[at], home, is_firm: false)
    } else {
      homeless.push(at)
    }
  }

  while homeless.pop() is some(at) {
    homeless.append(
      strip.put(at, items[at], try strip.best_address(items[at], items), is_firm: true)
    )
  }

  strip.to_fit(items)
}

// A block that isn't firm may still be pushed aside.
data Block { item: Int, start: Int, end: Int, is_firm: Bool }

// The bank so far, with its blocks in order of address.
data Strip { start: Int, end: Int, blocks: List<Block> = [] }

fn Strip.with_pins(items: [Item], start: Int, end: Int) -> Strip {
  var strip = Strip { start, end }
  for at, item in items {
    if item.is_pinned and item.home is some(home) { _ = strip.put(at, item, home, is_firm: true) }
  }

  strip
}

// The range of blocks that an item would cover.
fn Strip.under(self, item: Item, address: Int) -> (Int, Int) {
  (
    @blocks.partition_point(block => block.end <= address),
    @blocks.partition_point(block => block.start < address + item.size),
  )
}

fn Strip.is_free(self, item: Item, address: Int) -> Bool {
  (from, to) = @under(item, address)
  from == to and @start <= address <= @end - item.size and address % item.alignment == 0
}

fn Strip.first_gap(self, item: Item) -> Int? {
  var floor = @start
  for block in @blocks {
    is_large_enough = block.start - floor >= item.size
    if is_large_enough and align_up(floor, item.alignment) + item.size <= block.start { break }
    floor = block.end
  }

  address = align_up(floor, item.alignment)
  if address + item.size <= @end { address } else { none }
}

// The address that covers the fewest settled blocks, then moves the fewest in all, and covers no
// firm one.
fn Strip.best_address(self, item: Item, items: [Item]) -> Int? {
  if @first_gap(item) is some(address) { return address }

  floors = [@start] + @blocks.map(block => block.end)
  var addresses = floors.map(floor => align_up(floor, item.alignment))
  if item.home is some(home) and home >= @start and home % item.alignment == 0 {
    addresses.push(home)
  }

  addresses
    .filter_map(address => {
      (from, to) = @under(item, address)
      covered = @blocks[from..to]
      if address + item.size > @end or covered.any(block => block.is_firm) { return none }
      (
        covered.count(block => items[block.item].is_settled),
        covered.size + if item.home == address { 0 } else { 1 },
        address,
      )
    })
    .min()?.2
}

// Returns the items that were pushed aside.
fn Strip.put(edit self, at: Int, item: Item, address: Int, is_firm: Bool) -> List<Int> {
  (from, to) = @under(item, address)
  pushed = @blocks[from..to].map(block => block.item)
  @blocks.replace_range(from, to, [
    Block { item: at, start: address, end: address + item.size, is_firm },
  ])
  pushed
}

fn Strip.to_fit(self, items: [Item]) -> Fit {
  var addresses = List.filled(items.size, 0)
  for block in @blocks { addresses[block.item] = block.start }
  at_home = @blocks.filter(block => items[block.item].home == block.start)
  Fit {
    addresses,
    kept: at_home.size,
    undisturbed: at_home.count(block => items[block.item].is_settled),
  }
}
