// The table of addresses that goes into the game's build.
import ../rules/cartridge { Place }
import ../rules/layout { Layout }
import ../rules/piece { Piece }
import ./numbers { hex, hex_digits }

pub table Format | label: Str | file_name: Str {
  plain          | "Table"    | "placement.txt"
  assembly       | "Assembly" | "placement.inc"
  c_header       | "C header" | "placement.h"
  csv            | "CSV"      | "placement.csv"
}

// There's no table while a piece waits, since a game that's built from it would be missing that
// piece.
pub fn write(layout: Layout, format: Format) -> Text? {
  claim (result is none) == any _, piece in layout.pieces { piece.place() is none }

  if not layout.is_complete() { return none }
  rows = rows_of(layout)
  match format {
    :plain => aligned(cells_of(rows, "$"))
    :csv => cells_of(rows, "0x").map(cells => "{cells.join(",")}\n").join("")
    :assembly => rows.map(assembly_lines).join("\n")
    :c_header => "#pragma once\n\n{rows.map(c_lines).join("\n")}"
  }
}

data Row { piece: Piece, place: Place, rom_offset: Int }

fn rows_of(layout: Layout) -> List<Row> {
  rows = layout.pieces.filter_map((_, piece) => {
    place = try piece.place()
    Row { piece, place, rom_offset: layout.cartridge.rom_offset(place) }
  })

  rows.sorted_by(row => row.rom_offset)
}

const headings: List<Text> = [
  "name", "kind", "bank", "start", "end", "size", "rom_offset", "pinned",
]

// A name is a plain label, so no cell needs quoting.
fn cells_of(rows: [Row], hex_prefix: Str) -> List<List<Text>> {
  var lines: List<List<Text>> = [headings]
  for row in rows {
    lines.push([
      row.piece.name,
      row.piece.kind.name,
      "{row.place.bank}",
      "{hex_prefix}{hex_digits(row.place.address)}",
      "{hex_prefix}{hex_digits(row.place.address + row.piece.size - 1)}",
      "{row.piece.size}",
      "{hex_prefix}{hex_digits(row.rom_offset, width: 6)}",
      if row.piece.is_pinned() { "yes" } else { "no" },
    ])
  }

  lines
}

fn aligned(lines: [List<Text>]) -> Text {
  widths =
    List.filled_by(headings.size, column => lines.map(cells => cells[column].size).max() else 0)
  var text = ""
  for cells in lines {
    padded = List.filled_by(cells.size, column => cells[column].pad_end(widths[column]))
    text.add("{padded.join("  ").trim()}\n")
  }

  text
}

fn assembly_lines(row: Row) -> Text {
  """
    {row.piece.name}_bank = {row.place.bank}
    {row.piece.name}_addr = {hex(row.place.address)}
    {row.piece.name}_size = {row.piece.size}

    """
}

fn c_lines(row: Row) -> Text {
  """
    #define {row.piece.name}_BANK {row.place.bank}
    #define {row.piece.name}_ADDR 0x{hex_digits(row.place.address)}
    #define {row.piece.name}_SIZE {row.piece.size}

    """
}
