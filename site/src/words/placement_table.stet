// The table of addresses that goes into the game's build, or in its last form, the switch list.
import ../rules/cartridge { Place }
import ../rules/layout { Layout }
import ../rules/piece { Piece }
import ./numbers { hex, hex_digits }
import ./switch_list

pub table Format | label: Str | file_name: Str {
  plain          | "Table"    | "placement.txt"
  assembly       | "Assembly" | "placement.inc"
  c_header       | "C header" | "placement.h"
  csv            | "CSV"      | "placement.csv"
  switches       | "Switches" | "switches.csv"
}

// There's no table while a piece waits, since a game that's built from it would be missing that
// piece.
pub fn write(layout: Layout, format: Format) -> Text? {
  claim (result is none) == any _, piece in layout.pieces { piece.place() is none }
  claim if result is some(text) { is_text_of(text, layout, rows_of(layout), format) }

  if not layout.is_complete() { return none }
  rows = rows_of(layout)
  match format {
    :plain => aligned(cells_of(rows, "$"))
    :csv => cells_of(rows, "0x").map(cells => "{cells.join(",")}\n").join("")
    :assembly => rows.map(assembly_lines).join("\n")
    :c_header => "#pragma once\n\n{rows.map(c_lines).join("\n")}"
    :switches => switch_list.write(layout)
  }
}

data Row { piece: Piece, place: Place, rom_offset: Int }

fn rows_of(layout: Layout) -> List<Row> {
  proved require layout.is_complete()
  claim lists_each_piece_once(layout, result)

  rows = layout.pieces.values().map(piece => {
    place = piece.place() else panic("no piece is waiting")
    Row { piece, place, rom_offset: layout.cartridge.rom_offset(place) }
  })

  rows.sorted_by(row => row.rom_offset)
}

// Each piece has one row, with the place that the layout gives it, in the order of the ROM image.
spec fn lists_each_piece_once(layout: Layout, rows: [Row]) -> Bool {
  bank_size = layout.cartridge.bank_size
  is_permutation(rows.map(row => row.piece), layout.pieces.values())
    and (every row in rows {
      row.piece.spot == :packed(row.place) or row.piece.spot == :pinned(row.place)
    })
    and (every row in rows {
      row.rom_offset == row.place.bank * bank_size + row.place.address % bank_size
    })
    and every i in 1..rows.size { rows[i - 1].rom_offset <= rows[i].rom_offset }
}

const headings: List<Text> = [
  "name", "kind", "bank", "start", "end", "size", "rom_offset", "pinned",
]

// A name is a plain label, so no cell needs quoting.
fn cells_of(rows: [Row], hex_prefix: Str) -> List<List<Text>> {
  claim result.size == rows.size + 1 and result[0] == headings
  claim every at, row in rows { are_cells_of(result[at + 1], row, hex_prefix) }

  var lines: List<List<Text>> = [headings]
  for row in rows {
    lines.push([
      row.piece.name,
      row.piece.kind.name,
      "{row.place.bank}",
      "{hex_prefix}{hex_digits(row.place.address)}",
      "{hex_prefix}{hex_digits(row.place.address + row.piece.size - 1)}",
      "{row.piece.size}",
      "{hex_prefix}{hex_digits(row.rom_offset, width: 6)}",
      if row.piece.is_pinned() { "yes" } else { "no" },
    ])
  }

  lines
}

fn aligned(lines: [List<Text>]) -> Text {
  widths =
    List.filled_by(headings.size, column => lines.map(cells => cells[column].size).max() else 0)
  var text = ""
  for cells in lines {
    padded = List.filled_by(cells.size, column => cells[column].pad_end(widths[column]))
    text.add("{padded.join("  ").trim()}\n")
  }

  text
}

fn assembly_lines(row: Row) -> Text {
  """
    {row.piece.name}_bank = {row.place.bank}
    {row.piece.name}_addr = {hex(row.place.address)}
    {row.piece.name}_size = {row.piece.size}

    """
}

fn c_lines(row: Row) -> Text {
  """
    #define {row.piece.name}_BANK {row.place.bank}
    #define {row.piece.name}_ADDR 0x{hex_digits(row.place.address)}
    #define {row.piece.name}_SIZE {row.piece.size}

    """
}

// The rows are all that a table of addresses has. How `aligned` pads its columns is only tested.
spec fn is_text_of(text: [u8], layout: Layout, rows: [Row], format: Format) -> Bool {
  match format {
    :plain => text == aligned(cells_of(rows, "$"))
    :csv => text == cells_of(rows, "0x").map(cells => "{cells.join(",")}\n").join("")
    :assembly => text == rows.map(row => assembly_entry(row)).join("\n")
    :c_header => text == "#pragma once\n\n".bytes + rows.map(row => c_entry(row)).join("\n")
    :switches => text == switch_list.write(layout)
  }
}

spec fn are_cells_of(cells: [Text], row: Row, hex_prefix: Str) -> Bool {
  [name, kind, bank, start, end, size, rom_offset, pinned] = cells else return false
  name == row.piece.name
    and kind == row.piece.kind.name
    and bank.to_int() == row.place.bank
    and start == "{hex_prefix}{hex_digits(row.place.address)}"
    and end == "{hex_prefix}{hex_digits(row.place.address + row.piece.size - 1)}"
    and size.to_int() == row.piece.size
    and rom_offset == "{hex_prefix}{hex_digits(row.rom_offset, width: 6)}"
    and pinned == if row.piece.spot is :pinned(_) { "yes" } else { "no" }
}

spec fn assembly_entry(row: Row) -> [u8] {
  name = row.piece.name
  "{name}_bank = {row.place.bank}\n{name}_addr = ${hex_digits(row.place.address)}\n{name}_size = {row.piece.size}\n"
}

spec fn c_entry(row: Row) -> [u8] {
  name = row.piece.name
  "#define {name}_BANK {row.place.bank}\n#define {name}_ADDR 0x{hex_digits(row.place.address)}\n#define {name}_SIZE {row.piece.size}\n"
}
