// Switchable banks that have no pins are all alike, so they can trade their contents.
import ../rules/cartridge { Bank, Place }
import ../rules/piece { Id }
import ./puzzle { Puzzle }

// The same packing, once those banks have traded so that more pieces are in their old ones.
pub fn nearer_home(puzzle: Puzzle, places: Map<Id, Place>) -> Map<Id, Place> {
  with_pins =
    Set.of(puzzle.nodes.filter(node => node.is_pinned).filter_map(node => node.home?.bank))

  // How many of the pieces in one bank used to be in another.
  var votes = Map<(Bank, Bank), Int>()
  for node in puzzle.nodes {
    pair = ((places.get(node.id) else continue).bank, (node.home else continue).bank)
    if [pair.0, pair.1].any(bank => puzzle.cartridge.is_fixed(bank) or with_pins.has(bank)) {
      continue
    }

    votes.get_or_insert(pair, 0) += 1
  }

  // Where each bank's contents will go.
  var destinations: List<Bank> = List.filled_by(puzzle.cartridge.bank_count, bank => bank)
  var settled = Set<Bank>()
  for (bank, home) in votes.keys().sorted_by(pair => -votes[pair]) {
    holder = destinations.find(home) else panic("each bank is some bank's destination")
    if settled.has(bank) or settled.has(holder) { continue }
    destinations.swap(bank, holder)
    settled.add(bank)
  }

  Map.of_pairs(places.map((id, place) => (id, Place { ..place, bank: destinations[place.bank] })))
}
