// The project that's open, which is saved in the browser. Other files can read it, and can change
// it only through the functions here.
import json { Json }
import storage
import extra/undo
import ./example
import ./rules/bank_map { map_banks }
import ./rules/cartridge { Cartridge, Place }
import ./rules/edits
import ./rules/empty_banks { without_empty_banks }
import ./rules/layout { Layout }
import ./rules/piece { ByteCount, Id, Piece }
import ./rules/promises { keeps_pins }
import ./rules/switching
import ./words/entries { Mistake }
import ./words/faults { explain }
import ./words/numbers { counted }

data Stored { layout: Layout }
Stored is Json

var history = undo.History<Layout>.new(max_steps: 200)

// Undo would erase what another tab has done, so its history ends there.
live store =
  storage.slot("project", Stored { layout: example.game() }, on.outside_change: @history.clear())

pub live current = @store.value.layout
pub live is_unreadable = @store.is_unreadable
pub live banks = map_banks(@current)
pub live far_links = switching.far_links(@current)
pub live switches = switching.switches(@current)
pub live waiting = @current.waiting()
pub live can_undo = @history.can_undo()
pub live can_redo = @history.can_redo()

// A tab misses the saves that other tabs make while it's frozen or in the back/forward cache. So a
// change starts from here, and not from `current`, or it could erase their work.
pub fn newest() -> Layout {
  @store.read_again()
  @current
}

// A new layout comes by one of the next three functions, or by Undo or Redo. app.stet says who may
// use those that can change a pin.
fn change_around_pins(before: Layout, after: Layout) fails Mistake {
  proved require keeps_pins(before, after, none)

  save(before, after)
}

fn change_piece(id: Id, before: Layout, after: Layout) fails Mistake {
  proved require keeps_pins(before, after, id)

  save(before, after)
}

pub fn replace_with(next: Layout) { record(newest(), next) }

// A change that was worked out from some other layout could undo what has happened since.
fn save(before: Layout, after: Layout) fails Mistake {
  if newest() != before {
    fail Mistake { message: "The project was changed in another tab, so try that again." }
  }

  record(before, after)
}

fn record(before: Layout, after: Layout) {
  if after == before { return }
  @history.record(before)
  @store.set(Stored { layout: after })
}

pub fn step_back() {
  var earlier = newest()
  if @history.undo(edit earlier) { @store.set(Stored { layout: earlier }) }
}

pub fn step_forward() {
  var later = newest()
  if @history.redo(edit later) { @store.set(Stored { layout: later }) }
}

// Adds a piece, or replaces the one that has this id, along with its pin.
pub fn put(id: Id, piece: Piece) fails Mistake {
  now = copy @current
  change_piece(id, now, with_piece(now, id, piece))
}

pub fn remove(id: Id) fails Mistake {
  now = copy @current
  change_piece(id, now, edits.without_piece(now, id) catch _ { panic("a removal breaks no rule") })
}

pub fn unpin(id: Id) fails Mistake {
  now = copy @current
  piece = now.pieces.get(id) else return
  :pinned(place) = piece.spot else return
  change_piece(id, now, with_piece(now, id, Piece { ..piece, spot: :packed(place) }))
}

// A piece that's already pinned is left where it is.
pub fn pin(id: Id, place: Place) fails Mistake {
  now = copy @current
  piece = now.pieces.get(id) else return
  if piece.is_pinned() { return }
  change_around_pins(now, with_piece(now, id, Piece { ..piece, spot: :pinned(place) }))
}

pub fn set_size(id: Id, size: ByteCount) fails Mistake {
  now = copy @current
  piece = now.pieces.get(id) else return
  change_around_pins(now, with_piece(now, id, Piece { ..piece, size }))
}

pub fn set_cartridge(cartridge: Cartridge) fails Mistake {
  now = copy @current
  next = edits.with_cartridge(now, cartridge) catch fault {
    fail Mistake { message: explain(fault) }
  }

  change_around_pins(now, next)
}

pub fn drop_empty_banks() fails Mistake {
  now = copy @current
  next = without_empty_banks(now) catch still {
    pieces = counted(still.count, "piece is", "pieces are")
    fail Mistake { message: "No banks were dropped, since {pieces} waiting and may need the room." }
  }

  change_around_pins(now, next)
}

// A packing comes back from the worker, so its pins are checked again here.
pub fn accept_packing(before: Layout, after: Layout) fails Mistake {
  has_same_pins = before.pieces.all(
    (id, piece) => not piece.is_pinned() or after.pieces.get(id)?.spot == piece.spot
  )
  if not has_same_pins { panic("a packing moved a pin") }
  change_around_pins(before, after)
}

fn with_piece(layout: Layout, id: Id, piece: Piece) -> Layout fails Mistake {
  edits.with_piece(layout, id, piece) catch fault { fail Mistake { message: explain(fault) } }
}
