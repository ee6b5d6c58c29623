// The ways that a layout changes. A person's edit never moves another piece: whatever it disturbs
// is lifted off the cartridge, to wait for the next repack. A pinned piece can't be lifted, so an
// edit that would disturb one is refused.
import ./cartridge { Cartridge, Place }
import ./layout { Fault, Layout }
import ./piece { Id, Piece, Pieces }

pub fn unused_id(layout: Layout) -> Id {
  claim not layout.pieces.has(result)

  (layout.pieces.keys().max() else -1) + 1
}

// Adds a piece, or replaces the one that has this id.
pub fn with_piece(layout: Layout, id: Id, piece: Piece) -> Layout fails Fault {
  claim if succeeds { stays_or_waits(result.pieces, id, piece) }
  claim if succeeds {
    every other_id, other in layout.pieces {
      other_id == id or stays_or_waits(result.pieces, other_id, other)
    }
  }

  has_room = piece.sits_in(layout.cartridge)
    and layout.pieces.all((other_id, other) => other_id == id or not piece.overlaps(other))
  newcomer = if has_room { piece } else { piece.lifted() }
  var pieces = lift_where(layout.pieces, (_, other) => newcomer.overlaps(other))
  pieces[id] = newcomer
  settle(layout.cartridge, pieces)
}

// Removes a piece, along with every read of it and call to it.
pub fn without_piece(layout: Layout, id: Id) -> Layout fails Fault {
  claim if succeeds { not result.pieces.has(id) }
  claim if succeeds {
    every other_id, other in layout.pieces {
      other_id == id or result.pieces.get(other_id)?.spot == other.spot
    }
  }

  var pieces = Pieces()
  for other_id, other in layout.pieces {
    if other_id == id { continue }
    pieces[other_id] = Piece {
      ..other,
      reads: other.reads.filter(target => target != id),
      calls: other.calls.filter(call => call.callee != id),
    }
  }

  Layout.of(layout.cartridge, pieces)
}

pub fn with_cartridge(layout: Layout, cartridge: Cartridge) -> Layout fails Fault {
  claim if succeeds { result.cartridge == cartridge }
  claim if succeeds {
    every id, piece in layout.pieces { stays_or_waits(result.pieces, id, piece) }
  }

  settle(cartridge, lift_where(layout.pieces, (_, piece) => not piece.sits_in(cartridge)))
}

// Makes a layout from pieces that may not keep the rules, as when a file has been edited by hand.
// Of two that overlap, the lower one is taken to have grown, and waits unless it's pinned.
pub fn salvage(cartridge: Cartridge, pieces: Pieces) -> Layout fails Fault {
  claim if succeeds {
    every id, piece in pieces { stays_or_waits(result.pieces, id, piece) }
  }

  seated = lift_where(pieces, (_, piece) => not piece.sits_in(cartridge))
  apart = lift_where(
    seated,
    (id, piece) => seated.any((other_id, other) => other_id != id and gives_way(piece, other)),
  )
  settle(cartridge, apart)
}

fn gives_way(piece: Piece, other: Piece) -> Bool {
  mine = piece.place() else return false
  theirs = other.place() else return false
  piece.overlaps(other) and (other.is_pinned() or mine.address <= theirs.address)
}

// Moves each piece that isn't pinned to its place in `places`, or has it wait if it has none. This
// is all that the packer can do to a layout.
pub fn rearranged(layout: Layout, places: Map<Id, Place>) -> Layout fails Fault {
  claim if succeeds { is_rearrangement(layout, result) }

  var pieces = Pieces()
  for id, piece in layout.pieces {
    pieces[id] = match places.get(id) {
      some(place) if not piece.is_pinned() => Piece { ..piece, spot: :packed(place) }
      else => piece.lifted()
    }
  }

  Layout.of(layout.cartridge, pieces)
}

// The same game on the same cartridge, with the same pins at the same addresses.
pub spec fn is_rearrangement(before: Layout, after: Layout) -> Bool {
  after.cartridge == before.cartridge
    and (every id, _ in after.pieces { before.pieces.has(id) })
    and every id, piece in before.pieces {
      after.pieces.get(id) is some(now)
        and now == Piece { ..piece, spot: now.spot }
        and if piece.spot is :pinned(_) or now.spot is :pinned(_) { now.spot == piece.spot }
    }
}

// The piece is just as it was, or else it had no pin and is now waiting.
pub spec fn stays_or_waits(pieces: Pieces, id: Id, piece: Piece) -> Bool {
  now = pieces.get(id) else return false
  now == piece or (piece.spot is :packed(place) and now == Piece { ..piece, spot: :waiting(place) })
}

// Lifts the data that pinned code can't see, and then the code that can't see its data.
fn settle(cartridge: Cartridge, pieces: Pieces) -> Layout fails Fault {
  claim if succeeds { result.cartridge == cartridge }
  claim if succeeds {
    every id, piece in pieces { stays_or_waits(result.pieces, id, piece) }
  }

  pinned = pieces.values().filter(piece => piece.is_pinned())
  hidden = pinned.flat_map(code => unseen_data(cartridge, pieces, code))
  rest = lift_where(pieces, (id, _) => hidden.has(id))
  Layout.of(
    cartridge,
    lift_where(rest, (_, code) => not unseen_data(cartridge, rest, code).is_empty()),
  )
}

fn unseen_data(cartridge: Cartridge, pieces: Pieces, code: Piece) -> List<Id> {
  here = code.place() else return []
  code.reads.filter(id => {
    there = pieces.get(id)?.place() else return true
    not cartridge.sees(here.bank, there.bank)
  })
}

fn lift_where(pieces: Pieces, is_disturbed: fn(Id, Piece) -> Bool) -> Pieces {
  claim every id, piece in pieces { stays_or_waits(result, id, piece) }

  var after = Pieces()
  for id, piece in pieces {
    after[id] = if is_disturbed(id, piece) { piece.lifted() } else { piece }
  }

  after
}
