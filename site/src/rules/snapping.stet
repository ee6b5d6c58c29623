// Turns the rough place that a pointer gives into one that someone would choose.
import ./bank_map { map_bank }
import ./cartridge { Bank, Place }
import ./layout { Layout }
import ./piece { Id }

// A piece snaps to an edge that's within this fraction of a bank, and otherwise to a round address.
const reach_divisor = 32
const steps_in_a_bank = 64

// It's none if the piece is larger than a bank.
pub fn snap(layout: Layout, id: Id, bank: Bank, offset: Int) -> Place? {
  (piece, hardware) = (layout.pieces[id], layout.cartridge)
  (start, alignment) = (hardware.start(bank), piece.alignment)
  if piece.size > hardware.bank_size { return none }
  wanted = start + offset.clamp(0, hardware.bank_size - piece.size)

  others = map_bank(layout, bank).spans.filter(span => span.owner is some(owner) and owner != id)
  floors = others.map(span => span.end()) + [start]
  ceilings = others.map(span => Int(span.address)) + [hardware.end(bank)]
  snug = floors.map(edge => edge.ceil_div(alignment) * alignment)
    + ceilings.map(edge => (edge - piece.size).floor_div(alignment) * alignment)
  near = snug.filter(it => (it - wanted).abs() <= hardware.bank_size / reach_divisor)

  step = max(alignment, hardware.bank_size / steps_in_a_bank)
  choices = near.sorted_by(it => (it - wanted).abs()) + [wanted / step * step]
  address = try choices.first_where(it => start <= it <= hardware.end(bank) - piece.size)
  Place { bank, address }
}
