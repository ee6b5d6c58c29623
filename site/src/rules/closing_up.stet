// What the claims in empty_banks.stet promise. None of this runs.
import ./cartridge { Bank, Cartridge }
import ./layout {
  Layout, fetches_safely, has_sound_links, is_seated, keeps_rules, sees_its_data, stands_apart,
}
import ./piece { Id, Piece, Pieces }
import ./switching { switches_in_play }

// The same pieces on no more banks, which are in the same order. So two pieces share a bank just
// when they did before. Nothing moves in a fixed bank, or in a pin's bank or any below it.
pub spec fn is_closing_up(before: Layout, cartridge: Cartridge, pieces: Pieces) -> Bool {
  cartridge.bank_size == before.cartridge.bank_size
    and cartridge.fixed_count == before.cartridge.fixed_count
    and cartridge.bank_count <= before.cartridge.bank_count
    and pieces.keys() == before.pieces.keys()
    and (every id, was in before.pieces {
      pieces.has(id) and goes_with_its_bank(cartridge, was, pieces[id])
    })
    and (every id, was in before.pieces {
      if keeps_its_number(before, bank_of(was)) { pieces[id] == was }
    })
    and every a, first in before.pieces {
      every b, second in before.pieces {
        (bank_of(pieces[a]) < bank_of(pieces[b])) == (bank_of(first) < bank_of(second))
      }
    }
}

// It's still placed. Only its bank's number may change, and only to a lower switchable one.
spec fn goes_with_its_bank(cartridge: Cartridge, was: Piece, now: Piece) -> Bool {
  from = was.place() else return false
  to = now.place() else return false
  now == Piece { ..was, spot: now.spot }
    and (if was.is_pinned() or now.is_pinned() { now.spot == was.spot })
    and to.address == from.address
    and to.bank < cartridge.bank_count
    and (to.bank == from.bank or cartridge.fixed_count <= to.bank < from.bank)
}

// Each switchable bank is the only one, or has a piece in it, or is below a pin.
pub spec fn has_no_bank_to_spare(cartridge: Cartridge, pieces: Pieces) -> Bool {
  cartridge.bank_count == cartridge.fixed_count + 1
    or every bank in cartridge.fixed_count..cartridge.bank_count { is_needed(pieces, bank) }
}

spec fn is_needed(pieces: Pieces, bank: Int) -> Bool {
  any _, piece in pieces {
    bank == bank_of(piece) or (piece.is_pinned() and bank < bank_of(piece))
  }
}

spec fn bank_of(piece: Piece) -> Int { piece.place()?.bank else -1 }

pub spec fn stays(layout: Layout, bank: Int) -> Bool {
  bank < layout.cartridge.fixed_count or is_needed(layout.pieces, bank)
}

// It's fixed, or it's a pin's bank or below one. So it stays, as does every bank below it.
pub spec fn keeps_its_number(layout: Layout, bank: Int) -> Bool {
  bank < layout.cartridge.fixed_count
    or any _, piece in layout.pieces { piece.is_pinned() and bank <= bank_of(piece) }
}

// Of the banks below `end`, it has just those that stay, in order.
pub spec fn lists_the_banks_that_stay(layout: Layout, staying: [Bank], end: Int) -> Bool {
  staying.size <= end
    and (every at, bank in staying { at <= bank < end and stays(layout, bank) })
    and (every later in 0..staying.size {
      every earlier in 0..later { staying[earlier] < staying[later] }
    })
    and (every bank in 0..end {
      if stays(layout, bank) { staying.has(bank) }
    })
    and every bank in 0..end {
      if keeps_its_number(layout, bank) { bank < staying.size and staying[bank] == bank }
    }
}

pub spec fn is_renumbered(staying: [Bank], was: Piece, now: Piece) -> Bool {
  :packed(from) = was.spot else return now == was
  :packed(to) = now.spot else return false
  now == Piece { ..was, spot: now.spot }
    and to.address == from.address
    and to.bank < staying.size
    and staying[to.bank] == from.bank
}

spec fn is_renumbering(
  before: Layout,
  staying: [Bank],
  cartridge: Cartridge,
  pieces: Pieces,
) -> Bool {
  before.is_complete()
    and lists_the_banks_that_stay(before, staying, before.cartridge.bank_count)
    and cartridge.bank_size == before.cartridge.bank_size
    and cartridge.fixed_count == before.cartridge.fixed_count
    and cartridge.bank_count == max(staying.size, cartridge.fixed_count + 1)
    and pieces.keys() == before.pieces.keys()
    and every id, was in before.pieces {
      pieces.has(id) and is_renumbered(staying, was, pieces[id])
    }
}

pub proof fn renumbering_closes_up(
  before: Layout,
  staying: [Bank],
  cartridge: Cartridge,
  pieces: Pieces,
) {
  require is_renumbering(before, staying, cartridge, pieces)
  claim is_closing_up(before, cartridge, pieces)
}

pub proof fn renumbering_spares_no_bank(
  before: Layout,
  staying: [Bank],
  cartridge: Cartridge,
  pieces: Pieces,
) {
  require is_renumbering(before, staying, cartridge, pieces)
  claim has_no_bank_to_spare(cartridge, pieces)
}

pub proof fn it_keeps_the_rules(before: Layout, cartridge: Cartridge, pieces: Pieces) {
  require is_closing_up(before, cartridge, pieces)
  claim keeps_rules(cartridge, pieces)

  prove every id, _ in pieces { before.pieces.has(id) }
  prove every _, now in pieces { is_seated(cartridge, now) }
  prove every id, now in pieces { stands_apart(pieces, id, now) }
  prove every _, now in pieces { has_sound_links(pieces, now) }
  prove every _, now in pieces { sees_its_data(cartridge, pieces, now) }
  prove every _, now in pieces { fetches_safely(cartridge, pieces, now) }
}

pub proof fn it_switches_as_often(before: Layout, after: Layout) {
  require is_closing_up(before, after.cartridge, after.pieces)
  claim switches_in_play(after) == switches_in_play(before)

  switching.the_same_trips_cost_the_same(before, after, before.pieces.size)
}
