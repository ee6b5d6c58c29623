// Taking the empty banks out of a cartridge. The banks that stay close up, in order.
import ./cartridge { Bank, Cartridge, Place }
import ./closing_up {
  has_no_bank_to_spare, is_closing_up, is_renumbered, keeps_its_number, lists_the_banks_that_stay,
}
import ./layout { Fault, Layout }
import ./piece { Piece, Pieces }
import ./promises { keeps_pins }
import ./switching { switches_in_play }

// A piece that's waiting may need the room.
pub data StillWaiting { count: Int }

pub fn without_empty_banks(layout: Layout) -> Layout fails StillWaiting {
  claim succeeds == layout.is_complete()
  claim if succeeds { is_closing_up(layout, result.cartridge, result.pieces) }
  claim if succeeds { has_no_bank_to_spare(result.cartridge, result.pieces) }
  claim if succeeds { keeps_pins(layout, result, none) }
  claim if succeeds { switches_in_play(result) == switches_in_play(layout) }

  if not layout.is_complete() { fail StillWaiting { count: layout.waiting().size } }
  closed = close_up(layout) catch _ { panic("closing up the banks breaks no rule") }
  proof closing_up.it_switches_as_often(layout, closed)
  closed
}

fn close_up(layout: Layout) -> Layout fails Fault {
  proved require layout.is_complete()
  claim never fails
  claim if succeeds { is_closing_up(layout, result.cartridge, result.pieces) }
  claim if succeeds { has_no_bank_to_spare(result.cartridge, result.pieces) }

  staying = banks_that_stay(layout)
  pieces = renumbered(layout, staying)

  // A cartridge needs one switchable bank, even if that's empty.
  bank_count = max(staying.size, layout.cartridge.fixed_count + 1)
  cartridge = Cartridge { ..layout.cartridge, bank_count }
  proof closing_up.renumbering_closes_up(layout, staying, cartridge, pieces)
  proof closing_up.renumbering_spares_no_bank(layout, staying, cartridge, pieces)
  proof closing_up.it_keeps_the_rules(layout, cartridge, pieces)
  Layout.of(cartridge, pieces)
}

fn banks_that_stay(layout: Layout) -> List<Bank> {
  claim lists_the_banks_that_stay(layout, result, layout.cartridge.bank_count)

  var staying = List<Bank>()
  for bank in 0..layout.cartridge.bank_count {
    if has_to_stay(layout, bank) { staying.push(bank) }
  }

  staying
}

// Dropping a bank below a pin would give the pin's bank a new number, which rule 4 forbids.
fn has_to_stay(layout: Layout, bank: Bank) -> Bool {
  claim result == closing_up.stays(layout, bank)

  layout.cartridge.is_fixed(bank) or layout.pieces.any((_, piece) => match piece.spot {
    :waiting(_) => false
    :packed(place) => bank == place.bank
    :pinned(place) => bank <= place.bank
  })
}

// A bank's new number is its position among those that stay.
fn renumbered(layout: Layout, staying: [Bank]) -> Pieces {
  proved require layout.is_complete()
  proved require lists_the_banks_that_stay(layout, staying, layout.cartridge.bank_count)
  claim result.keys() == layout.pieces.keys()
  claim every id, was in layout.pieces {
    result.has(id) and is_renumbered(staying, was, result[id])
  }

  var pieces = copy layout.pieces
  for id, piece in layout.pieces {
    invariant pieces.keys() == layout.pieces.keys()
    invariant every other, was in layout.pieces {
      pieces.has(other)
        and if _rest.has(other) {
          pieces[other] == was
        } else {
          is_renumbered(staying, was, pieces[other])
        }
    }

    :packed(place) = piece.spot else continue
    bank = staying.find(place.bank) else panic("a bank that has a piece stays")
    pieces[id].spot = :packed(Place { ..place, bank })
  }

  pieces
}
