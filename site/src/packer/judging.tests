// Measures and slow models by which the tests judge a packing. They use the rules, and nothing of
// the packer's, so that one slip can't change both.
import ../rules/bank_map { map_bank }
import ../rules/cartridge { Place }
import ../rules/edits
import ../rules/layout { Layout }
import ../rules/samples { art, at }
import ../rules/switching { switches }
import ./exhaustive { Cost }

// The pieces that were placed, and are now somewhere else.
pub fn displaced(before: Layout, after: Layout) -> List<Int> {
  before.pieces.keys()
    .filter(id => not before.pieces[id].is_waiting() and after.pieces[id] != before.pieces[id])
}

pub fn cost_between(before: Layout, after: Layout) -> Cost {
  Cost {
    switches: switches(after),
    displaced: displaced(before, after).size,
    moves: before.pieces.count((id, piece) => piece.last_place() != after.pieces[id].place()),
  }
}

// The fewest pieces that a newcomer of this size would push out. It tries every address in every
// bank.
pub fn fewest_in_the_way(layout: Layout, size: Int) -> Int? {
  hardware = layout.cartridge
  var counts = List<Int>()
  for bank in 0..hardware.bank_count {
    for address in hardware.start(bank)..=hardware.end(bank) - size {
      newcomer = art("newcomer", size, at(bank, address))
      in_the_way = layout.ids_where(piece => piece.overlaps(newcomer))
      if not in_the_way.any(id => layout.pieces[id].is_pinned()) { counts.push(in_the_way.size) }
    }
  }

  counts.min()
}

// Tries one bank's unpinned pieces in each gap of every other, and has the rules judge the result.
// Returns two banks for which that saves switches.
pub fn missed_saving(layout: Layout) -> (Int, Int)? {
  places = Map.of_pairs(layout.pieces.filter_map((id, piece) => (id, try piece.place())))
  for from in Set.of(places.values().map(place => place.bank)) {
    movers = layout
      .ids_where(piece => piece.spot is :packed(place) and place.bank == from)
      .sorted_by(id => places[id].address)
    for to in 0..layout.cartridge.bank_count {
      if to == from { continue }
      for gap in map_bank(layout, to).spans.filter(span => span.owner is none) {
        var moved = copy places, next: Int = gap.address
        fits = movers.all(id => {
          piece = layout.pieces[id]
          address = next.ceil_div(piece.alignment) * piece.alignment
          next = address + piece.size
          if next > gap.end() { return false }
          moved[id] = Place { bank: to, address }
          true
        })

        if not fits { continue }
        after = edits.rearranged(layout, moved) catch _ { continue }
        if switches(after) < switches(layout) { return (from, to) }
      }
    }
  }

  none
}
