// The ways that a layout changes. A person's edit never moves another piece: whatever it disturbs
// is lifted off the cartridge, to wait for the next repack. A pinned piece can't be lifted, so an
// edit that would disturb one is refused.
import ./cartridge { Cartridge, Place }
import ./layout {
  Fault, Layout, fetches_safely, has_sound_fetches, has_sound_links, is_seated, keeps_rules,
  sees_its_data, stands_apart, switches_itself_out,
}
import ./piece { Id, Piece, Pieces }
import ./promises {
  adds_nothing, is_acceptable, is_hidden_from, is_in_the_way, is_left_alone, is_lost_to_a_pin,
  is_rearrangement, is_stranded, is_unlinked, loose_pieces_are_in_reach, loose_pieces_are_in_sight,
  loose_pieces_fit, stays_or_waits,
}

pub fn unused_id(layout: Layout) -> Id {
  claim not layout.pieces.has(result)

  (layout.pieces.keys().max() else -1) + 1
}

// Adds a piece, or replaces the one that has this id.
pub fn with_piece(layout: Layout, id: Id, piece: Piece) -> Layout fails Fault {
  claim if fails {
    not is_acceptable(layout.cartridge, replaced(layout.pieces, id, piece))
  }

  claim if succeeds { stays_or_waits(result.pieces, id, piece) }
  claim if succeeds {
    every other_id, other in layout.pieces {
      other_id == id or stays_or_waits(result.pieces, other_id, other)
    }
  }

  claim if succeeds {
    result.cartridge == layout.cartridge
      and every kept, _ in result.pieces { kept == id or layout.pieces.has(kept) }
  }

  // The piece itself waits if it has no room. Only a pin takes another piece's room.
  claim if succeeds {
    is_left_alone(result, id, piece)
      or not is_seated(layout.cartridge, piece)
      or is_in_the_way(layout.pieces, id, piece)
  }

  claim if succeeds {
    every other_id, other in layout.pieces {
      other_id == id
        or is_left_alone(result, other_id, other)
        or (piece.is_pinned() and piece.overlaps(other))
    }
  }

  has_room = piece.sits_in(layout.cartridge)
    and layout.pieces.all((other_id, other) => other_id == id or not piece.overlaps(other))
  wanted = replaced(layout.pieces, id, piece)
  apart = lift_where(wanted, (other_id, other) => if other_id == id {
    not has_room
  } else {
    piece.is_pinned() and piece.overlaps(other)
  })

  proof promises.lifting_adds_no_cause(layout.cartridge, wanted, apart)
  settle(layout.cartridge, apart)
}

fn replaced(take pieces: Pieces, id: Id, piece: Piece) -> Pieces {
  pieces[id] = piece
  pieces
}

// Removes a piece, along with every link to it.
pub fn without_piece(layout: Layout, id: Id) -> Layout fails Fault {
  claim never fails
  claim if succeeds {
    not result.pieces.has(id) and result.cartridge == layout.cartridge
  }

  claim if succeeds {
    every other_id, other in layout.pieces {
      other_id == id or result.pieces.get(other_id)?.spot == other.spot
    }
  }

  claim if succeeds {
    every kept, now in result.pieces {
      layout.pieces.get(kept) is some(was) and is_unlinked(was, now, id)
    }
  }

  var pieces = Pieces()
  for other_id, other in layout.pieces {
    invariant every kept, now in pieces {
      kept != id and layout.pieces.get(kept) is some(was) and is_unlinked(was, now, id)
    }

    if other_id == id { continue }
    pieces[other_id] = Piece {
      ..other,
      reads: other.reads.filter(target => target != id),
      calls: other.calls.filter(call => call.callee != id),
      fetches: other.fetches.filter(fetch => fetch.target != id),
    }
  }

  // Each link that's left leads to a piece that's left, whose kind and spot haven't changed.
  prove every kept, now in pieces {
    every target in now.reads { target != id and layout.pieces[kept].reads.has(target) }
  }

  prove every kept, now in pieces {
    every call in now.calls { call.callee != id and layout.pieces[kept].calls.has(call) }
  }

  prove every kept, now in pieces {
    every fetch in now.fetches {
      fetch.target != id and layout.pieces[kept].fetches.has(fetch)
    }
  }

  prove every kept, was in layout.pieces {
    kept == id
      or (pieces.has(kept) and pieces[kept].kind == was.kind and pieces[kept].spot == was.spot)
  }

  prove every kept, now in pieces { stands_apart(pieces, kept, now) }
  prove every kept, now in pieces { has_sound_fetches(pieces, now) } by {
    promises.unlinking_leaves_sound_fetches(layout.pieces, pieces, kept, id)
  }

  prove every _, now in pieces { has_sound_links(pieces, now) }
  prove every _, now in pieces { sees_its_data(layout.cartridge, pieces, now) }
  prove every _, now in pieces { fetches_safely(layout.cartridge, pieces, now) }
  Layout.of(layout.cartridge, pieces)
}

pub fn with_cartridge(layout: Layout, cartridge: Cartridge) -> Layout fails Fault {
  claim if fails { not is_acceptable(cartridge, layout.pieces) }
  claim if succeeds { result.cartridge == cartridge }
  claim if succeeds {
    every id, piece in layout.pieces { stays_or_waits(result.pieces, id, piece) }
  }

  claim if succeeds {
    every id, piece in layout.pieces {
      is_left_alone(result, id, piece) or not is_seated(cartridge, piece)
    }
  }

  claim if succeeds { adds_nothing(layout.pieces, result.pieces) }

  seated = lift_where(layout.pieces, (_, piece) => not piece.sits_in(cartridge))
  proof promises.lifting_adds_no_cause(cartridge, layout.pieces, seated)
  settle(cartridge, seated)
}

// Makes a layout from pieces that may not keep the rules, as when a file has been edited by hand.
// Of two that overlap, the lower one is taken to have grown, and waits unless it's pinned.
pub fn salvage(cartridge: Cartridge, pieces: Pieces) -> Layout fails Fault {
  claim if fails { not is_acceptable(cartridge, pieces) }
  claim if succeeds {
    every id, piece in pieces { stays_or_waits(result.pieces, id, piece) }
  }

  claim if succeeds {
    every id, piece in pieces {
      is_left_alone(result, id, piece)
        or not is_seated(cartridge, piece)
        or is_in_the_way(pieces, id, piece)
    }
  }

  claim if succeeds {
    result.cartridge == cartridge and adds_nothing(pieces, result.pieces)
  }

  seated = lift_where(pieces, (_, piece) => not piece.sits_in(cartridge))
  apart = lift_where(
    seated,
    (id, piece) => seated.any((other_id, other) => other_id != id and gives_way(piece, other)),
  )
  prove every id, piece in pieces {
    if is_in_the_way(seated, id, piece) { is_in_the_way(pieces, id, piece) }
  }

  proof promises.lifting_adds_no_cause(cartridge, pieces, seated)
  settle(cartridge, apart)
}

fn gives_way(piece: Piece, other: Piece) -> Bool {
  mine = piece.place() else return false
  theirs = other.place() else return false
  piece.overlaps(other) and (other.is_pinned() or mine.address <= theirs.address)
}

// Moves each piece that isn't pinned to its place in `places`, or has it wait if it has none. This
// is all that the packer can do to a layout.
pub fn rearranged(layout: Layout, places: Map<Id, Place>) -> Layout fails Fault {
  claim if succeeds { is_rearrangement(layout, result) }
  claim if succeeds {
    every id, piece in layout.pieces {
      piece.is_pinned() or result.pieces[id].place() == places.get(id)
    }
  }

  var pieces = Pieces()
  for id, piece in layout.pieces {
    // Only spots change, and no pin does.
    invariant every done, now in pieces {
      layout.pieces.get(done) is some(was)
        and now == Piece { ..was, spot: now.spot }
        and if was.is_pinned() {
          now.spot == was.spot
        } else {
          not now.is_pinned() and now.place() == places.get(done)
        }
    }

    pieces[id] = match places.get(id) {
      some(place) if not piece.is_pinned() => Piece { ..piece, spot: :packed(place) }
      else => piece.lifted()
    }
  }

  prove every id, was in layout.pieces {
    pieces.has(id)
      and pieces[id] == Piece { ..was, spot: pieces[id].spot }
      and if was.spot is :pinned(_) or pieces[id].spot is :pinned(_) { pieces[id].spot == was.spot }
  }

  Layout.of(layout.cartridge, pieces)
}

// Lifts the data that pinned code can't read or fetch, and then the code that can't read or fetch
// its data. In that order, no code is lifted for a fetch of something that has to wait anyway.
fn settle(cartridge: Cartridge, pieces: Pieces) -> Layout fails Fault {
  proved require loose_pieces_fit(cartridge, pieces)
  claim if fails { not is_acceptable(cartridge, pieces) }
  claim if succeeds { result.cartridge == cartridge }
  claim if succeeds {
    every id, piece in pieces { stays_or_waits(result.pieces, id, piece) }
  }

  claim if succeeds {
    every id, piece in pieces { is_left_alone(result, id, piece) }
  }

  claim if succeeds { adds_nothing(pieces, result.pieces) }

  rest = lift_data_for_pins(cartridge, pieces)
  settled = lift_stranded_code(cartridge, rest)

  // The pins that hid some data are still there to explain why it waits.
  prove every id, code in pieces {
    if code.is_pinned() { settled.get(id) == code }
  }

  // Lifting has mended all that it can, so the check can only fail for a cause that was there
  // before.
  prove every id, piece in pieces { stays_or_waits(settled, id, piece) }
  proof promises.lifting_adds_no_cause(cartridge, pieces, settled)
  prove loose_pieces_fit(cartridge, settled)
  prove if is_acceptable(cartridge, settled) { loose_pieces_are_in_sight(cartridge, settled) }
  proof promises.lifting_brings_fetches_in_reach(cartridge, pieces, rest, settled)
  prove if is_acceptable(cartridge, settled) { keeps_rules(cartridge, settled) } by {
    promises.nothing_else_is_wrong(cartridge, settled)
  }

  layout = Layout.of(cartridge, settled)
  prove every id, piece in pieces { is_left_alone(layout, id, piece) } by {
    promises.lifting_had_a_cause(pieces, rest, layout, id)
  }

  layout
}

fn lift_data_for_pins(cartridge: Cartridge, pieces: Pieces) -> Pieces {
  claim adds_nothing(pieces, result)
  claim every id, piece in pieces { stays_or_waits(result, id, piece) }
  claim every id, piece in pieces {
    result.get(id) == if is_lost_to_a_pin(cartridge, pieces, id) { piece.lifted() } else { piece }
  }

  hidden = hidden_from_pins(cartridge, pieces)
  out_of_reach = out_of_reach_of_pins(cartridge, pieces)
  lift_where(pieces, (id, _) => hidden.has(id) or out_of_reach.has(id))
}

fn lift_stranded_code(cartridge: Cartridge, pieces: Pieces) -> Pieces {
  claim adds_nothing(pieces, result)
  claim every id, piece in pieces { stays_or_waits(result, id, piece) }
  claim every id, piece in pieces {
    result.get(id) == if is_stranded(cartridge, pieces, piece) { piece.lifted() } else { piece }
  }

  lift_where(
    pieces,
    (_, code) => not unseen_data(cartridge, pieces, code).is_empty()
      or not unreachable_data(cartridge, pieces, code).is_empty(),
  )
}

fn hidden_from_pins(cartridge: Cartridge, pieces: Pieces) -> List<Id> {
  claim every id in result {
    any _, code in pieces {
      code.is_pinned() and code.reads.has(id) and is_hidden_from(cartridge, code, pieces.get(id))
    }
  }

  claim every _, code in pieces {
    every id in code.reads {
      if code.is_pinned() and is_hidden_from(cartridge, code, pieces.get(id)) { result.has(id) }
    }
  }

  var hidden = List<Id>()
  for _, code in pieces {
    if code.is_pinned() { hidden.append(unseen_data(cartridge, pieces, code)) }
  }

  hidden
}

fn unseen_data(cartridge: Cartridge, pieces: Pieces, code: Piece) -> List<Id> {
  claim every id: Id {
    result.has(id) == (code.reads.has(id) and is_hidden_from(cartridge, code, pieces.get(id)))
  }

  here = code.place() else return []
  code.reads.filter(id => {
    there = pieces.get(id)?.place() else return true
    not cartridge.sees(here.bank, there.bank)
  })
}

fn out_of_reach_of_pins(cartridge: Cartridge, pieces: Pieces) -> List<Id> {
  claim every id in result {
    any _, code in pieces {
      code.is_pinned()
        and code.has_fetch_of(id)
        and switches_itself_out(cartridge, code, pieces.get(id))
    }
  }

  claim every _, code in pieces {
    every fetch in code.fetches {
      if code.is_pinned() and switches_itself_out(cartridge, code, pieces.get(fetch.target)) {
        result.has(fetch.target)
      }
    }
  }

  var found = List<Id>()
  for _, code in pieces {
    if code.is_pinned() { found.append(unreachable_data(cartridge, pieces, code)) }
  }

  found
}

fn unreachable_data(cartridge: Cartridge, pieces: Pieces, code: Piece) -> List<Id> {
  claim every id: Id {
    result.has(id)
      == (code.has_fetch_of(id) and switches_itself_out(cartridge, code, pieces.get(id)))
  }

  here = code.place() else return []
  code.fetches.map(fetch => fetch.target).filter(id => {
    there = pieces.get(id)?.place() else return false
    not cartridge.may_fetch(here.bank, there.bank)
  })
}

fn lift_where(pieces: Pieces, is_disturbed: fn(Id, Piece) -> Bool) -> Pieces {
  claim every id, piece in pieces { stays_or_waits(result, id, piece) }
  claim every id, piece in pieces {
    result.get(id) == if is_disturbed(id, piece) { piece.lifted() } else { piece }
  }

  claim adds_nothing(pieces, result)

  var after = Pieces()
  for id, piece in pieces {
    after[id] = if is_disturbed(id, piece) { piece.lifted() } else { piece }
  }

  after
}
