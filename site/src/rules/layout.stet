// A game on a cartridge. `Layout.of` is the only way to make one, so every layout that the page
// draws, saves or exports keeps the rules below, whatever proposed it.
import json { Json }
import ./cartridge { Cartridge }
import ./piece { Id, Piece, Pieces }

pub type Layout { pub readonly cartridge: Cartridge, pub readonly pieces: Pieces }
  claim keeps_rules(@cartridge, @pieces)

pub spec fn keeps_rules(cartridge: Cartridge, pieces: Pieces) -> Bool {
  every id, piece in pieces {
    is_seated(cartridge, piece)
      and stands_apart(pieces, id, piece)
      and has_sound_links(pieces, piece)
      and sees_its_data(cartridge, pieces, piece)
      and fetches_safely(cartridge, pieces, piece)
  }
}

// It's aligned, and crosses no bank's edge.
pub spec fn is_seated(cartridge: Cartridge, piece: Piece) -> Bool {
  place = piece.place() else return true
  start = cartridge.start(place.bank)
  place.bank < cartridge.bank_count
    and start <= place.address
    and place.address + piece.size <= start + cartridge.bank_size
    and place.address % piece.alignment == 0
}

// It shares neither a byte nor its name with another piece.
pub spec fn stands_apart(pieces: Pieces, id: Id, piece: Piece) -> Bool {
  every other_id, other in pieces {
    other_id == id or (not piece.overlaps(other) and piece.name != other.name)
  }
}

// Only code has links. It calls other code, and reads or fetches anything else.
pub spec fn has_sound_links(pieces: Pieces, piece: Piece) -> Bool {
  (piece.is_code() or (piece.reads.is_empty() and piece.calls.is_empty()))
    and (every id in piece.reads { pieces.has(id) and not pieces[id].is_code() })
    and (every call in piece.calls { pieces.has(call.callee) and pieces[call.callee].is_code() })
    and has_sound_fetches(pieces, piece)
}

// It fetches no piece twice, and none that it reads.
pub spec fn has_sound_fetches(pieces: Pieces, piece: Piece) -> Bool {
  every fetch in piece.fetches {
    piece.is_code()
      and pieces.has(fetch.target)
      and not pieces[fetch.target].is_code()
      and not piece.reads.has(fetch.target)
      and piece.fetches.count(other => other.target == fetch.target) <= 1
  }
}

// All that it reads is in its own bank or a fixed one. While any of that waits, the code waits too,
// unless a pin holds it.
pub spec fn sees_its_data(cartridge: Cartridge, pieces: Pieces, piece: Piece) -> Bool {
  here = piece.place() else return true
  every id in piece.reads {
    pieces.has(id) and match pieces[id].place() {
      some(there) => there.bank == here.bank or there.bank < cartridge.fixed_count
      none => piece.is_pinned()
    }
  }
}

// Code in a switchable bank fetches only from that bank or a fixed one. What it fetches may wait.
pub spec fn fetches_safely(cartridge: Cartridge, pieces: Pieces, piece: Piece) -> Bool {
  every fetch in piece.fetches {
    not switches_itself_out(cartridge, piece, pieces.get(fetch.target))
  }
}

// The two are in different switchable banks.
pub spec fn switches_itself_out(cartridge: Cartridge, code: Piece, target: Piece?) -> Bool {
  here = code.place() else return false
  there = target?.place() else return false
  here.bank != there.bank and min(here.bank, there.bank) >= cartridge.fixed_count
}

// A rule that was broken, with the pieces that broke it.
pub type Fault =
  | outside_bank(Piece, Cartridge)
  | misaligned(Piece)
  | overlap(Piece, Piece)
  | same_name(Piece)
  | links_from_data(Piece)
  | link_to_nothing(Piece)
  | reads_code(reader: Piece, target: Piece)
  | calls_data(caller: Piece, target: Piece)
  | fetches_code(fetcher: Piece, target: Piece)
  | fetches_twice(fetcher: Piece, target: Piece)
  | reads_and_fetches(fetcher: Piece, target: Piece)
  | out_of_sight(reader: Piece, target: Piece)
  | out_of_reach(fetcher: Piece, target: Piece)

pub fn Layout.empty(cartridge: Cartridge) -> Layout { Layout { cartridge, pieces: Map() } }

pub fn Layout.of(cartridge: Cartridge, take pieces: Pieces) -> Layout fails Fault {
  claim succeeds == keeps_rules(cartridge, pieces)
  claim if succeeds {
    result.cartridge == cartridge and identical(result.pieces, pieces)
  }

  // A wrong link is reported first, since it can be the cause of a fault in some other piece.
  check_all_links(pieces)
  for id, piece in pieces {
    check_seat(cartridge, piece)
    check_apart(pieces, id, piece)
    check_sight(cartridge, pieces, piece)
    check_reach(cartridge, pieces, piece)
  }

  Layout { cartridge, pieces }
}

fn check_seat(cartridge: Cartridge, piece: Piece) {
  claim succeeds == is_seated(cartridge, piece)

  place = piece.place() else return
  if not cartridge.holds(place, piece.size) { fail Fault.outside_bank(piece, cartridge) }
  if place.address % piece.alignment != 0 { fail Fault.misaligned(piece) }
}

fn check_apart(pieces: Pieces, id: Id, piece: Piece) {
  claim succeeds == stands_apart(pieces, id, piece)

  for other_id, other in pieces {
    if other_id == id { continue }
    if piece.name == other.name { fail Fault.same_name(other) }
    if piece.overlaps(other) { fail Fault.overlap(piece, other) }
  }
}

fn check_all_links(pieces: Pieces) {
  claim succeeds == every _, piece in pieces { has_sound_links(pieces, piece) }

  for _, piece in pieces { check_links(pieces, piece) }
}

fn check_links(pieces: Pieces, piece: Piece) {
  claim succeeds == has_sound_links(pieces, piece)

  if not piece.is_code() {
    if piece.reads.is_empty() and piece.calls.is_empty() and piece.fetches.is_empty() { return }
    fail Fault.links_from_data(piece)
  }

  for id in piece.reads {
    target = pieces.get(id) else fail Fault.link_to_nothing(piece)
    if target.is_code() { fail Fault.reads_code(piece, target) }
  }

  for call in piece.calls {
    target = pieces.get(call.callee) else fail Fault.link_to_nothing(piece)
    if not target.is_code() { fail Fault.calls_data(piece, target) }
  }

  check_fetches(pieces, piece)
}

fn check_fetches(pieces: Pieces, piece: Piece) {
  proved require piece.is_code()
  claim succeeds == has_sound_fetches(pieces, piece)

  for fetch in piece.fetches {
    target = pieces.get(fetch.target) else fail Fault.link_to_nothing(piece)
    if target.is_code() { fail Fault.fetches_code(piece, target) }
    if piece.reads.has(fetch.target) { fail Fault.reads_and_fetches(piece, target) }
    if piece.fetches.count(other => other.target == fetch.target) > 1 {
      fail Fault.fetches_twice(piece, target)
    }
  }
}

fn check_sight(cartridge: Cartridge, pieces: Pieces, piece: Piece) {
  claim succeeds == sees_its_data(cartridge, pieces, piece)

  here = piece.place() else return
  for id in piece.reads {
    target = pieces.get(id) else fail Fault.link_to_nothing(piece)
    is_allowed = match target.place() {
      some(there) => cartridge.sees(here.bank, there.bank)
      none => piece.is_pinned()
    }

    if not is_allowed { fail Fault.out_of_sight(piece, target) }
  }
}

fn check_reach(cartridge: Cartridge, pieces: Pieces, piece: Piece) {
  claim succeeds == fetches_safely(cartridge, pieces, piece)

  here = piece.place() else return
  for fetch in piece.fetches {
    target = pieces.get(fetch.target) else continue
    there = target.place() else continue
    if not cartridge.may_fetch(here.bank, there.bank) { fail Fault.out_of_reach(piece, target) }
  }
}

pub fn Layout.is_complete(self) -> Bool { @pieces.all((_, piece) => not piece.is_waiting()) }

pub fn Layout.ids_where(self, is_wanted: fn(Piece) -> Bool) -> List<Id> {
  @pieces.keys().filter(id => is_wanted(@pieces[id]))
}

pub fn Layout.waiting(self) -> List<Id> { @ids_where(piece => piece.is_waiting()) }

pub fn Layout.readers_of(self, id: Id) -> List<Id> { @ids_where(piece => piece.reads.has(id)) }

pub data Saved { cartridge: Cartridge, pieces: Pieces }
pub Saved is Json

// What's read back from the browser's storage goes through the same check.
pub Layout is StandIn {
  fn stand_in(self) -> Saved { Saved { cartridge: @cartridge, pieces: @pieces } }

  fn from_stand_in(take saved: Saved) -> Layout? {
    Layout.of(saved.cartridge, saved.pieces) catch _ { return none }
  }
}

// Writing one piece into the ROM image never damages another, or runs off the image's end.
pub proof fn no_byte_is_written_twice(layout: Layout, first: Id, second: Id) {
  require first != second and layout.pieces.has(first) and layout.pieces.has(second)

  spec (a, b) = (layout.pieces[first], layout.pieces[second])
  claim if a.place() is some(at_a) and b.place() is some(at_b) {
    from_a = layout.cartridge.rom_offset(at_a)
    from_b = layout.cartridge.rom_offset(at_b)
    (from_a + a.size <= from_b or from_b + b.size <= from_a)
      and 0 <= from_a
      and from_a + a.size <= layout.cartridge.capacity()
  }
}

// Once nothing waits, running code never finds its data switched out, whichever bank is `mapped`.
pub proof fn running_code_finds_its_data(layout: Layout, code: Id, target: Id, mapped: Int) {
  require layout.is_complete() and layout.pieces.has(code) and layout.pieces[code].reads.has(target)
  claim if is_visible(layout, code, mapped) { is_visible(layout, target, mapped) }
}

// Once nothing waits, running code can fetch without losing itself or anything that it reads.
// Either its target is already visible, or it's safe to map the target's bank.
pub proof fn a_fetch_never_switches_its_code_out(
  layout: Layout,
  code: Id,
  target: Id,
  mapped: Int,
) {
  require layout.is_complete()
    and layout.pieces.has(code)
    and layout.pieces[code].has_fetch_of(target)
  require is_visible(layout, code, mapped)
  claim is_visible(layout, target, mapped)
    or (layout.pieces.get(target)?.place() is some(there)
      and is_visible(layout, code, there.bank)
      and every id in layout.pieces[code].reads { is_visible(layout, id, there.bank) })
}

spec fn is_visible(layout: Layout, id: Id, mapped: Int) -> Bool {
  piece = layout.pieces.get(id) else return false
  place = piece.place() else return false
  place.bank == mapped or place.bank < layout.cartridge.fixed_count
}
