// Projects that are built at random, by every kind of edit and on any cartridge.
import random { Rng }
import ./cartridge { Cartridge, Place, address_space, bank_sizes, max_banks }
import ./edits
import ./layout { Layout }
import ./piece { Kind, Piece, Spot, alignments, max_rate }
import ./samples { code }

// From 1 to `most`. It's usually no more than `usual`, so that pieces get in each other's way.
fn any_amount(edit rng: Rng, usual: Int, most: Int) -> Int {
  match rng.below(20) {
    0 => most
    1 => 1 + rng.below(most)
    else => 1 + rng.below(min(usual, most))
  }
}

pub fn any_cartridge(edit rng: Rng) -> Cartridge {
  bank_size = bank_sizes[any_amount(edit rng, 2, bank_sizes.size) - 1]
  bank_count = any_amount(edit rng, 6, max_banks)
  fixed_count = any_amount(edit rng, 3, min(bank_count, address_space / bank_size)) - 1
  Cartridge { bank_size, bank_count, fixed_count }
}

// Its place needn't be on the cartridge, since anything can be typed.
fn any_spot(edit rng: Rng, cartridge: Cartridge, alignment: Int) -> Spot {
  bank = any_amount(edit rng, cartridge.bank_count, max_banks) - 1
  offset = any_amount(edit rng, cartridge.bank_size, address_space) - 1
  address = (cartridge.start(bank) + offset) % address_space
  place = Place { bank, address: address - if rng.chance(0.9) { address % alignment } else { 0 } }
  match rng.below(5) {
    0 => :waiting(none)
    1 => :waiting(place)
    2 => :pinned(place)
    else => :packed(place)
  }
}

// Names that could be taken for a word of the project's text or of the table, or for each other.
const awkward_names: List<Text> = [
  "code", "reads", "calls", "cartridge", "at", "pinned", "align", "name", "_", "x", "X", "x_bank",
  "x_BANK", "fetches", "a_name_that_is_much_wider_than_its_column",
]

const data_kinds: List<Kind> = [:graphics, :music, :level, :data]

// The even ids are code, which may call itself.
fn any_piece(edit rng: Rng, layout: Layout, id: Int) -> Piece {
  size = any_amount(edit rng, layout.cartridge.bank_size >> rng.below(4), address_space)
  alignment = alignments[any_amount(edit rng, 9, alignments.size) - 1]
  spot = any_spot(edit rng, layout.cartridge, alignment)
  name = awkward_names.get(id) else "p{id}"
  if id % 2 == 1 {
    return Piece { name, kind: data_kinds[rng.below(4)], size, alignment, spot }
  }

  linked = (layout.pieces.keys().filter(it => it != id) + [id]).filter(_ => rng.chance(0.25))
  data = linked.filter(it => it % 2 == 1)
  reads = data.filter(_ => rng.chance(0.5))
  fetches = data.filter(it => not reads.has(it)).map(it => (it, any_amount(edit rng, 99, max_rate)))
  calls = linked.filter(it => it % 2 == 0).map(it => (it, any_amount(edit rng, 99, max_rate)))
  Piece { ..code(name, size, spot, reads, calls, fetches), alignment }
}

pub fn any_edit(edit rng: Rng, layout: Layout) -> Layout {
  id = rng.below(16)
  match rng.below(10) {
    0 => edits.with_cartridge(layout, any_cartridge(edit rng))
    1 => edits.without_piece(layout, id)
    2 => {
      var retyped = copy layout.pieces
      retyped[id] = any_piece(edit rng, layout, id)
      edits.salvage(any_cartridge(edit rng), retyped)
    }
    else => edits.with_piece(layout, id, any_piece(edit rng, layout, id))
  }
}

// Its ids have gaps and are in no order, and its pieces are in every state.
pub fn any_project(seed: Int) -> Layout {
  var rng = random.new(seed)
  var layout = Layout.empty(any_cartridge(edit rng))
  for _ in 0..rng.below(40) {
    layout = any_edit(edit rng, layout) catch _ { continue }
  }

  layout
}
