import ../packer/pack { pack }
import ../rules/cartridge { Cartridge }
import ../rules/edits
import ../rules/generated { any_project }
import ../rules/samples { art, at, code, layout_of, pin }

fn written(format: Format) -> Text? {
  write(layout_of([art("title_art", 256, at(3, 0x500)), code("boot", 10, pin(0, 0))]), format)
}

test "the table is in the order of the ROM image" {
  expect written(:plain) == """
    name       kind      bank  start  end    size  rom_offset  pinned
    boot       code      0     $0000  $0009  10    $000000     yes
    title_art  graphics  3     $0500  $05FF  256   $000D00     no

    """
  expect written(:csv)?.lines().last() == "title_art,graphics,3,0x0500,0x05FF,256,0x000D00,no"
}

test "source files get a bank, an address and a size for each piece" {
  expect (written(:assembly) else "").ends_with(
    "\n\ntitle_art_bank = 3\ntitle_art_addr = $0500\ntitle_art_size = 256\n"
  )
  expect (written(:c_header) else "").ends_with(
    "#define title_art_BANK 3\n#define title_art_ADDR 0x0500\n#define title_art_SIZE 256\n"
  )
}

// A generated project, packed, and without the pieces that found no room.
fn any_finished_game(seed: Int) -> Layout {
  var layout = pack(any_project(seed), :fewest_switches, rounds: 4)
  for id in layout.waiting() { layout = edits.without_piece(layout, id) }
  layout
}

// What the game's build learns about a piece.
data Entry { name: Text, bank: Int?, address: Int?, size: Int? }

fn from_hex(text: Str, prefix: Str) -> Int? { text.strip_prefix(prefix)?.parse_digits(16) }

// Reads a table as a build would, by its headings or its symbols.
fn read_back(text: Str, format: Format) -> List<Entry> {
  lines = text.lines().map(line => line.replace(",", " ").words().list().map(word => "{word}"))
  match format {
    :plain => read_columns(lines, "$")
    :csv => read_columns(lines, "0x")
    :assembly => read_symbols(lines, 0, ["_bank", "_addr", "_size"], "$")
    :c_header => read_symbols(lines[1..], 1, ["_BANK", "_ADDR", "_SIZE"], "0x")
    :switches => panic("the switch list has no addresses")
  }
}

fn read_columns(lines: [List<Text>], hex_prefix: Str) -> List<Entry> {
  lines[1..].map(cells => {
    expect cells.size == lines[0].size
    under = Map.of_pairs(List.filled_by(cells.size, at => (lines[0][at], cells[at])))
    Entry {
      name: under["name"],
      bank: under["bank"].to_int(),
      address: from_hex(under["start"], hex_prefix),
      size: under["size"].to_int(),
    }
  })
}

// `at` is which word of a line is its symbol.
fn read_symbols(lines: [List<Text>], at: Int, suffixes: [Str], hex_prefix: Str) -> List<Entry> {
  var values = Map<Text, Text>()
  for words in lines.filter(words => not words.is_empty()) {
    expect words.size == 3 and not values.has(words[at])
    values[words[at]] = words[2]
  }

  names = values.keys().filter_map(symbol => "{try symbol.strip_suffix(suffixes[0])}")
  expect values.size == 3 * names.size
  names.map(name => Entry {
    name,
    bank: values["{name}{suffixes[0]}"].to_int(),
    address: from_hex(values["{name}{suffixes[1]}"], hex_prefix),
    size: values["{name}{suffixes[2]}"].to_int(),
  })
}

test "in every table of addresses, a build reads each piece once, where the layout has it" (
  seed: u32,
) {
  layout = any_finished_game(seed)
  entries = layout.pieces.map((_, piece) => Entry {
    name: piece.name,
    bank: piece.place().map(place => Int(place.bank)),
    address: piece.place().map(place => Int(place.address)),
    size: piece.size,
  })

  for format in Format.all.filter(it => it != :switches) {
    text = write(layout, format) else panic("nothing waits")
    expect read_back(text, format) == entries.sorted_by(it => (it.bank else 0, it.address else 0))
  }
}

test "the table has the last byte of the largest cartridge" {
  largest = Cartridge { bank_size: 32768, bank_count: 256, fixed_count: 1 }
  layout = layout_of([art("whole", 32768, at(255, 0x8000))], largest)
  expect write(layout, :csv)?.lines().last() == "whole,graphics,255,0x8000,0xFFFF,32768,0x7F8000,no"
}
