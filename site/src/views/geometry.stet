// Where things are on the board. Across, each bank has a column of 100 units, which stretch to fit
// the window. Down, the units are pixels.
import ../rules/cartridge { Bank, Cartridge, Place }

const column_width = 100.0
const chip_margin = 10.0
const block_margin = 14.0

// A chip has a label above its memory, and another below.
pub const label_height = 44.0
pub const memory_height = 448.0
const row_gap = 24.0
const row_height = memory_height + 2.0 * label_height + row_gap

pub data Area { x: F64, y: F64, width: F64, height: F64 }

fn Area.middle(self) -> F64 { @y + @height / 2.0 }

pub data Grid { cartridge: Cartridge, columns: Int } where columns >= 1

// Makes as few rows as will fit, and evens them out.
pub fn Grid.of(cartridge: Cartridge, window_width: Int) -> Grid {
  most = if window_width < 520 { 3 } else if window_width < 900 { 4 } else { 8 }
  rows = cartridge.bank_count.ceil_div(most)
  Grid { cartridge, columns: cartridge.bank_count.ceil_div(rows) }
}

pub fn Grid.width(self) -> F64 { F64(@columns) * column_width }

pub fn Grid.height(self) -> F64 {
  F64(@cartridge.bank_count.ceil_div(@columns)) * row_height - row_gap
}

pub fn Grid.percent(self, units: F64) -> F64 { units * 100.0 / @width() }

pub fn Grid.chip(self, bank: Bank) -> Area {
  Area {
    x: F64(bank % @columns) * column_width + chip_margin,
    y: F64(bank / @columns) * row_height,
    width: column_width - 2.0 * chip_margin,
    height: row_height - row_gap,
  }
}

pub fn Grid.block(self, place: Place, size: Int) -> Area {
  chip = @chip(place.bank)
  Area {
    x: chip.x + block_margin - chip_margin,
    y: chip.y + label_height + @pixels(place.address - @cartridge.start(place.bank)),
    width: column_width - 2.0 * block_margin,
    height: @pixels(size),
  }
}

// It's none between the chips.
pub fn Grid.bank_at(self, x: F64, y: F64) -> Bank? {
  if not (0.0 <= x < @width() and 0.0 <= y < @height()) { return none }
  (column, row) = (try (x / column_width).floor().to_int(), try (y / row_height).floor().to_int())
  bank = row * @columns + column
  if bank >= @cartridge.bank_count { return none }
  chip = @chip(bank)
  if 0.0 <= x - chip.x < chip.width and y - chip.y < chip.height { bank } else { none }
}

// How far into a bank a height on the board is. It may be before its start, or past its end.
pub fn Grid.offset_at(self, bank: Bank, y: F64) -> Int {
  size = @cartridge.bank_size
  ((y - @chip(bank).y - label_height) / @pixels(1)).to_int_clamped(-size, 2 * size)
}

fn Grid.pixels(self, bytes: Int) -> F64 { F64(bytes) * memory_height / F64(@cartridge.bank_size) }

// A curve from the side of one block to the side of another. `bend` is how far it goes out sideways
// at each end.
pub data Curve { from: End, to: End }
pub data End { x: F64, y: F64, bend: F64 }

pub fn curve_between(from: Area, to: Area) -> Curve {
  Curve { from: end_facing(from, to), to: end_facing(to, from) }
}

fn end_facing(block: Area, other: Area) -> End {
  reach = 22.0 + (other.x - block.x).abs() / 12.0
  if other.x < block.x { return End { x: block.x, y: block.middle(), bend: -reach } }
  End { x: block.x + block.width, y: block.middle(), bend: reach }
}
