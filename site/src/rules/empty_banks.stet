// Taking the empty banks out of a cartridge. The banks that stay close up, in order.
import ./cartridge { Bank, Cartridge, Place }
import ./layout { Layout }
import ./piece { Piece, Pieces }

// A piece that's waiting may need the room.
pub data StillWaiting { count: Int }

pub fn without_empty_banks(layout: Layout) -> Layout fails StillWaiting {
  if not layout.is_complete() { fail StillWaiting { count: layout.waiting().size } }

  stays = List.filled_by(layout.cartridge.bank_count, bank => has_to_stay(layout, bank))
  var pieces = Pieces()
  for id, piece in layout.pieces { pieces[id] = closed_up(stays, piece) }

  // A cartridge needs one switchable bank, even if that's empty.
  bank_count = max(staying_below(stays, stays.size), layout.cartridge.fixed_count + 1)
  Layout.of(Cartridge { ..layout.cartridge, bank_count }, pieces) catch _ {
    panic("closing up the banks breaks no rule")
  }
}

// Dropping a bank below a pin would give the pin's bank a new number, which rule 4 forbids.
fn has_to_stay(layout: Layout, bank: Bank) -> Bool {
  layout.cartridge.is_fixed(bank) or layout.pieces.any((_, piece) => match piece.spot {
    :waiting(_) => false
    :packed(place) => bank == place.bank
    :pinned(place) => bank <= place.bank
  })
}

// This is also the new number of a bank that stays.
fn staying_below(stays: [Bool], bank: Int) -> Int { stays[..bank].count(it => it) }

fn closed_up(stays: [Bool], piece: Piece) -> Piece {
  :packed(place) = piece.spot else return piece
  Piece { ..piece, spot: :packed(Place { ..place, bank: staying_below(stays, place.bank) }) }
}
