// What the claims in edits.stet promise. None of this runs.
import ./cartridge { Cartridge }
import ./layout {
  Layout, fetches_safely, has_sound_fetches, has_sound_links, is_seated, keeps_rules, sees_its_data,
  stands_apart, switches_itself_out,
}
import ./piece { Id, Piece, Pieces }

// The same game on the same cartridge, with the same pins at the same addresses.
pub spec fn is_rearrangement(before: Layout, after: Layout) -> Bool {
  after.cartridge == before.cartridge
    and (every id, _ in after.pieces { before.pieces.has(id) })
    and every id, piece in before.pieces {
      after.pieces.get(id) is some(now)
        and now == Piece { ..piece, spot: now.spot }
        and if piece.spot is :pinned(_) or now.spot is :pinned(_) { now.spot == piece.spot }
    }
}

// Each piece that was pinned, other than the `edited` one, is still pinned at the same place.
pub spec fn keeps_pins(before: Layout, after: Layout, edited: Id?) -> Bool {
  every id, piece in before.pieces {
    if piece.spot is :pinned(_) and edited != id { after.pieces.get(id)?.spot == piece.spot }
  }
}

// The piece is just as it was, or else it had no pin and is now waiting.
pub spec fn stays_or_waits(pieces: Pieces, id: Id, piece: Piece) -> Bool {
  now = pieces.get(id) else return false
  now == piece or (piece.spot is :packed(place) and now == Piece { ..piece, spot: :waiting(place) })
}

// The piece is just as it was, unless rule 3 or 7 wouldn't let it be: it's code that couldn't read
// or fetch its data from there, or data that some pinned code couldn't read or fetch there.
pub spec fn is_left_alone(after: Layout, id: Id, piece: Piece) -> Bool {
  after.pieces.get(id) == piece
    or not sees_its_data(after.cartridge, after.pieces, piece)
    or not fetches_safely(after.cartridge, after.pieces, piece)
    or (any _, code in after.pieces {
      code.is_pinned()
        and code.has_fetch_of(id)
        and switches_itself_out(after.cartridge, code, piece)
    })
    or any _, code in after.pieces {
      code.reads.has(id)
        and code.spot is :pinned(here)
        and piece.place() is some(there)
        and there.bank != here.bank
        and there.bank >= after.cartridge.fixed_count
    }
}

pub spec fn is_in_the_way(pieces: Pieces, id: Id, piece: Piece) -> Bool {
  any other_id, other in pieces { other_id != id and piece.overlaps(other) }
}

pub spec fn adds_nothing(before: Pieces, after: Pieces) -> Bool {
  every id, _ in after { before.has(id) }
}

// It has lost its links to `gone`, and nothing else.
pub spec fn is_unlinked(was: Piece, now: Piece, gone: Id) -> Bool {
  now == Piece { ..was, reads: now.reads, calls: now.calls, fetches: now.fetches }
    and now.reads == was.reads.filter(target => target != gone)
    and now.calls == was.calls.filter(call => call.callee != gone)
    and now.fetches == was.fetches.filter(fetch => fetch.target != gone)
}

pub proof fn unlinking_leaves_sound_fetches(before: Pieces, after: Pieces, kept: Id, gone: Id) {
  require before.has(kept) and after.has(kept) and is_unlinked(before[kept], after[kept], gone)
  require every id, was in before { id == gone or (after.has(id) and after[id].kind == was.kind) }
  require has_sound_fetches(before, before[kept])
  claim has_sound_fetches(after, after[kept])
}

// Some pinned code can't read or fetch the piece where it is.
pub spec fn is_lost_to_a_pin(cartridge: Cartridge, pieces: Pieces, id: Id) -> Bool {
  any _, code in pieces {
    code.is_pinned()
      and ((code.reads.has(id) and is_hidden_from(cartridge, code, pieces.get(id)))
        or (code.has_fetch_of(id) and switches_itself_out(cartridge, code, pieces.get(id))))
  }
}

// The code can't read or fetch something from where it is.
pub spec fn is_stranded(cartridge: Cartridge, pieces: Pieces, code: Piece) -> Bool {
  (any id in code.reads { is_hidden_from(cartridge, code, pieces.get(id)) })
    or not fetches_safely(cartridge, pieces, code)
}

// The code is placed, and its target is waiting or in some other switchable bank.
pub spec fn is_hidden_from(cartridge: Cartridge, code: Piece, target: Piece?) -> Bool {
  here = code.place() else return false
  there = target?.place() else return true
  there.bank != here.bank and there.bank >= cartridge.fixed_count
}

// The only causes to refuse an edit are a wrong link, a name that's taken, and pins that would
// break a rule even if every other piece waited.
pub spec fn is_acceptable(cartridge: Cartridge, pieces: Pieces) -> Bool {
  opaque
  every id, piece in pieces {
    has_sound_links(pieces, piece)
      and (not piece.is_pinned() or is_seated(cartridge, piece))
      and every other_id, other in pieces {
        other_id == id or not clashes(cartridge, piece, other_id, other)
      }
  }
}

spec fn clashes(cartridge: Cartridge, piece: Piece, other_id: Id, other: Piece) -> Bool {
  is_unseen = piece.reads.has(other_id) and is_hidden_from(cartridge, piece, other)
  is_out_of_reach = piece.has_fetch_of(other_id) and switches_itself_out(cartridge, piece, other)
  piece.name == other.name
    or (piece.is_pinned()
      and other.is_pinned()
      and (piece.overlaps(other) or is_unseen or is_out_of_reach))
}

pub proof fn lifting_adds_no_cause(cartridge: Cartridge, before: Pieces, after: Pieces) {
  require adds_nothing(before, after)
    and every id, piece in before { stays_or_waits(after, id, piece) }
  claim if is_acceptable(cartridge, before) { is_acceptable(cartridge, after) }

  prove every id, now in after {
    before.has(id)
      and now.name == before[id].name
      and now.kind == before[id].kind
      and now.reads == before[id].reads
      and now.calls == before[id].calls
      and now.fetches == before[id].fetches
      and (not now.is_pinned() or now == before[id])
  }

  prove every id, was in before { after.has(id) and after[id].kind == was.kind }

  if is_acceptable(cartridge, before) {
    prove every _, now in after { has_sound_links(after, now) }
  }
}

// Each piece that could be lifted has room where it is.
pub spec fn loose_pieces_fit(cartridge: Cartridge, pieces: Pieces) -> Bool {
  every id, piece in pieces {
    if piece.spot is :packed(_) {
      is_seated(cartridge, piece) and not is_in_the_way(pieces, id, piece)
    }
  }
}

// Only a pin keeps code apart from its data, and never from data that could be lifted.
pub spec fn loose_pieces_are_in_sight(cartridge: Cartridge, pieces: Pieces) -> Bool {
  every _, code in pieces {
    every id in code.reads {
      if is_hidden_from(cartridge, code, pieces.get(id)) {
        code.is_pinned() and pieces.get(id)?.spot is not some(:packed(_))
      }
    }
  }
}

// Only two pins keep a fetch out of reach.
pub spec fn loose_pieces_are_in_reach(cartridge: Cartridge, pieces: Pieces) -> Bool {
  every _, code in pieces {
    every fetch in code.fetches {
      if switches_itself_out(cartridge, code, pieces.get(fetch.target)) {
        code.is_pinned() and pieces.get(fetch.target)?.spot is some(:pinned(_))
      }
    }
  }
}

// The data that pins had lost was lifted from `first` to give `second`, and the code that was then
// stranded was lifted to give `third`.
pub spec fn is_settling(
  cartridge: Cartridge,
  first: Pieces,
  second: Pieces,
  third: Pieces,
) -> Bool {
  adds_nothing(first, second)
    and adds_nothing(second, third)
    and (every id, piece in first {
      second.get(id) == if is_lost_to_a_pin(cartridge, first, id) { piece.lifted() } else { piece }
    })
    and every id, piece in second {
      third.get(id) == if is_stranded(cartridge, second, piece) { piece.lifted() } else { piece }
    }
}

pub proof fn lifting_brings_fetches_in_reach(
  cartridge: Cartridge,
  first: Pieces,
  second: Pieces,
  third: Pieces,
) {
  require is_settling(cartridge, first, second, third)
  claim loose_pieces_are_in_reach(cartridge, third)

  prove every id, piece in third {
    piece.is_waiting() or (second.get(id) == piece and first.get(id) == piece)
  }

  prove every id, piece in third {
    if piece.spot is :packed(_) {
      fetches_safely(cartridge, second, piece) and not is_lost_to_a_pin(cartridge, first, id)
    }
  }
}

pub proof fn lifting_had_a_cause(first: Pieces, second: Pieces, after: Layout, id: Id) {
  require is_settling(after.cartridge, first, second, after.pieces) and first.has(id)
  claim is_left_alone(after, id, first[id])

  prove every other_id, code in first {
    if code.is_pinned() { after.pieces.get(other_id) == code }
  }

  if is_lost_to_a_pin(after.cartridge, first, id) {
    prove is_left_alone(after, id, first[id])
  } else {
    // Only code is stranded, so what it fetches is still where it was.
    prove second.get(id) == first[id]
    prove after.pieces.has(id) and after.pieces[id].fetches == first[id].fetches
    prove every other_id, data in second { data.is_code() or after.pieces.get(other_id) == data }
    prove every fetch in first[id].fetches {
      after.pieces.get(fetch.target) == second.get(fetch.target)
    }
  }
}

pub proof fn nothing_else_is_wrong(cartridge: Cartridge, pieces: Pieces) {
  require is_acceptable(cartridge, pieces)
  require loose_pieces_fit(cartridge, pieces) and loose_pieces_are_in_sight(cartridge, pieces)
  require loose_pieces_are_in_reach(cartridge, pieces)
  claim keeps_rules(cartridge, pieces)
}
