// Finds addresses for the pieces that have been given to one bank.

// `home` is the address that the piece last had in this bank. A pinned piece always has one.
// `is_settled` is false of a piece that was waiting, or in another bank.
pub data Item {
  size: Int,
  alignment: Int = 1,
  home: Int? = none,
  is_pinned: Bool = false,
  is_settled: Bool = false,
}

// An address for each item. `kept` items are at home, and `undisturbed` of those are settled ones.
pub data Fit { addresses: List<Int>, kept: Int, undisturbed: Int = 0 }

pub fn Fit.of(items: [Item], take addresses: List<Int>) -> Fit {
  var kept = 0, undisturbed = 0
  for at, item in items {
    if item.home != addresses[at] { continue }
    kept += 1
    if item.is_settled { undisturbed += 1 }
  }

  Fit { addresses, kept, undisturbed }
}

// The one that keeps more at home, and the settled ones above all.
pub fn gentler(take first: Fit?, take second: Fit?) -> Fit? {
  [first, second].filter_map(found => found).max_by(found => (found.undisturbed, found.kept))
}

// Keeps as many items at home as it can, and the settled ones above all. It tries a few good orders
// and not every one, so it may miss a very tight fit.
pub fn fit(items: [Item], start: Int, end: Int) -> Fit? {
  loose = List.filled_by(items.size, at => at).filter(at => not items[at].is_pinned)
  pinned = Strip.with_pins(items, start, end)
  by_home = loose.sorted_by(at => items[at].home else end)
  by_size = loose.sorted_by(at => -items[at].size)

  if gentler(squeeze(pinned, items, by_size), fill(pinned, items, by_home)) is some(best) {
    return best
  }

  by_alignment = by_size.sorted_by(at => (-items[at].alignment, items[at].padding()))
  if fill(pinned, items, by_alignment) is some(found) { return found }
  fill(pinned, items, by_size)
}

// Leaves the first items at `addresses`, and puts each of the others in the lowest gap that takes
// it. So it never fails if those would go into one gap, in order.
pub fn fit_around(items: [Item], addresses: [Int], start: Int, end: Int) -> Fit? {
  var strip = Strip { start, end }
  for at, address in addresses { _ = strip.put(at, items[at], address, is_firm: true) }
  fill(strip, items, List.filled_by(items.size - addresses.size, i => addresses.size + i))
}

// Trying everything takes three times as long with each item that isn't pinned.
const most_to_fit_exactly = 6

// The best fit that there is, if the items are few. `quick` is what `fit` found, and is returned if
// they're too many. The steps that this takes are added to `work`.
pub fn fit_exactly(items: [Item], start: Int, end: Int, quick: Fit?, edit work: Int) -> Fit? {
  loose = List.filled_by(items.size, at => at).filter(at => not items[at].is_pinned)
  if loose.size > most_to_fit_exactly { return quick }
  pinned = Strip.with_pins(items, start, end)
  var best = quick else try fill_in_any_order(pinned, items, loose, edit work)

  homed = loose.filter(at => items[at].home is not none)
  if best.kept == items.size - loose.size + homed.size { return best }
  settled = items.count(item => item.is_settled)
  for staying in subsets_of(homed) {
    work += loose.size
    moving = loose.filter(at => not staying.has(at))
    hoped = (settled - moving.count(at => items[at].is_settled), items.size - moving.size)
    if hoped <= (best.undisturbed, best.kept) { continue }
    strip = (copy pinned).with_at_home(items, staying) else continue
    best = fill_in_any_order(strip, items, moving, edit work) else continue
  }

  best
}

// Each comes before its own subsets.
fn subsets_of(members: [Int]) -> List<List<Int>> {
  var subsets: List<List<Int>> = [[]]
  for member in members { subsets = subsets.map(subset => subset + [member]) + subsets }
  subsets
}

// It's none if one of those items no longer has room there.
fn Strip.with_at_home(take self, items: [Item], staying: [Int]) -> Strip? {
  for at in staying {
    home = try items[at].home
    if not @is_free(items[at], home) { return none }
    _ = @put(at, items[at], home, is_firm: true)
  }

  self
}

// Items that fit at all still do when each, from the lowest up, slides down as far as it can. So
// it's enough to know how low each set of them can end.
fn fill_in_any_order(take strip: Strip, items: [Item], moving: [Int], edit work: Int) -> Fit? {
  // A set has a bit for each slot in `moving`. Its entry is its lowest end, and the slot on top.
  var lowest: List<(Int, Int)?> = List.filled(1 << moving.size, none)
  lowest[0] = (strip.start, 0)
  for set in 0..lowest.size {
    (floor, _) = lowest[set] else continue
    work += moving.size
    for slot, at in moving {
      larger = set | (1 << slot)
      if larger == set { continue }
      top = (strip.first_gap_from(items[at], floor) else continue) + items[at].size
      if lowest[larger].map(((known, _)) => top < known) else true { lowest[larger] = (top, slot) }
    }
  }

  var left = lowest.size - 1
  while left > 0 {
    (top, slot) = try lowest[left]
    item = items[moving[slot]]
    _ = strip.put(moving[slot], item, top - item.size, is_firm: true)
    left -= 1 << slot
  }

  strip.to_fit(items)
}

fn align_up(address: Int, alignment: Int) -> Int { address.ceil_div(alignment) * alignment }

// The bytes that are lost if another item of the same alignment comes next.
fn Item.padding(self) -> Int { align_up(@size, @alignment) - @size }

// Puts each item in the lowest gap that takes it.
fn fill(take strip: Strip, items: [Item], order: [Int]) -> Fit? {
  for at in order {
    _ = strip.put(at, items[at], try strip.first_gap(items[at]), is_firm: true)
  }

  strip.to_fit(items)
}

// Sends the items home, the settled ones first, and finds room for the rest by pushing as few aside
// as it can. An item is only pushed once, so this ends.
fn squeeze(take strip: Strip, items: [Item], largest_first: [Int]) -> Fit? {
  var homeless = List<Int>()
  for are_settled in [true, false] {
    for at in reverse largest_first {
      if items[at].is_settled != are_settled { continue }
      if items[at].home is some(home) and strip.is_free(items[at], home) {
        _ = strip.put(at, items[at], home, is_firm: false)
      } else {
        homeless.push(at)
      }
    }
  }

  while homeless.pop() is some(at) {
    homeless.append(
      strip.put(at, items[at], try strip.best_address(items[at], items), is_firm: true)
    )
  }

  strip.to_fit(items)
}

// A block that isn't firm may still be pushed aside.
pub data Block { item: Int, start: Int, end: Int, is_firm: Bool }

// The bank so far, with its blocks in order of address.
pub data Strip { start: Int, end: Int, blocks: List<Block> = [] }

fn Strip.with_pins(items: [Item], start: Int, end: Int) -> Strip {
  var strip = Strip { start, end }
  for at, item in items {
    if item.is_pinned and item.home is some(home) { _ = strip.put(at, item, home, is_firm: true) }
  }

  strip
}

// The range of blocks that an item would cover.
fn Strip.under(self, item: Item, address: Int) -> (Int, Int) {
  (
    @blocks.partition_point(block => block.end <= address),
    @blocks.partition_point(block => block.start < address + item.size),
  )
}

pub fn Strip.is_free(self, item: Item, address: Int) -> Bool {
  (from, to) = @under(item, address)
  from == to and @holds(item, address)
}

fn Strip.holds(self, item: Item, address: Int) -> Bool {
  @start <= address <= @end - item.size and address % item.alignment == 0
}

fn Strip.first_gap(self, item: Item) -> Int? { @gap_among(@blocks, item, @start) }

fn Strip.first_gap_from(self, item: Item, from: Int) -> Int? {
  @gap_among(@blocks[@blocks.partition_point(block => block.end <= from)..], item, from)
}

// The lowest address that covers no firm block.
pub fn Strip.lowest_address(self, item: Item) -> Int? {
  @gap_among(@blocks.filter(block => block.is_firm), item, @start)
}

// `above` has the blocks that end above `from`.
fn Strip.gap_among(self, above: [Block], item: Item, from: Int) -> Int? {
  var floor = from
  for block in above {
    is_large_enough = block.start - floor >= item.size
    if is_large_enough and align_up(floor, item.alignment) + item.size <= block.start { break }
    floor = block.end
  }

  address = align_up(floor, item.alignment)
  if address + item.size <= @end { address } else { none }
}

// The address that costs least, and covers no firm block. A tie goes to home, and then the lowest.
pub fn Strip.best_address(self, item: Item, items: [Item]) -> Int? {
  if @first_gap(item) is some(address) { return address }

  var best: (Shove, Int)? = none
  if item.home is some(home) and @shove(item, home, items) is some(cost) { best = (cost, home) }

  // Away from home, the item moves and so does a block, which is settled if they all are.
  has_unsettled = @blocks.any(block => not (block.is_firm or items[block.item].is_settled))
  least = Shove { settled: if has_unsettled { 0 } else { 1 }, moves: 2 }
  for after in 0..=@blocks.size {
    address = align_up(if after == 0 { @start } else { @blocks[after - 1].end }, item.alignment)
    if address + item.size > @end or (best is some((cost, _)) and cost <= least) { break }
    cost = @shove(item, address, items) else continue
    if best.map(((lowest, _)) => cost < lowest) else true { best = (cost, address) }
  }

  best?.1
}

// How many settled items are pushed aside, and how many items move in all. Lower is better.
data Shove { settled: Int, moves: Int }
Shove is Ordered

fn Strip.shove(self, item: Item, address: Int, items: [Item]) -> Shove? {
  if not @holds(item, address) { return none }
  (from, to) = @under(item, address)
  covered = @blocks[from..to]
  if covered.any(block => block.is_firm) { return none }
  Shove {
    settled: covered.count(block => items[block.item].is_settled),
    moves: covered.size + if item.home == address { 0 } else { 1 },
  }
}

// Returns the items that were pushed aside.
pub fn Strip.put(edit self, at: Int, item: Item, address: Int, is_firm: Bool) -> List<Int> {
  (from, to) = @under(item, address)
  pushed = @blocks[from..to].map(block => block.item)
  @blocks.replace_range(from, to, [
    Block { item: at, start: address, end: address + item.size, is_firm },
  ])
  pushed
}

fn Strip.to_fit(self, items: [Item]) -> Fit {
  var addresses = List.filled(items.size, 0)
  for block in @blocks { addresses[block.item] = block.start }
  Fit.of(items, addresses)
}
