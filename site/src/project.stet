// The project that's open, which is saved in the browser. Other files can read it, and can change
// it only through the functions here.
import json { Json }
import storage
import extra/undo
import ./example
import ./rules/bank_map { map_banks }
import ./rules/cartridge { Cartridge }
import ./rules/edits
import ./rules/layout { Layout }
import ./rules/piece { Id, Piece }
import ./rules/switching
import ./words/entries { Mistake }
import ./words/faults { explain }

data Stored { layout: Layout }
Stored is Json

var history = undo.History<Layout>.new(max_steps: 200)

// Undo would erase what another tab has done, so its history ends there.
live store =
  storage.slot("project", Stored { layout: example.game() }, on.outside_change: @history.clear())

pub live current = @store.value.layout
pub live is_unreadable = @store.is_unreadable
pub live banks = map_banks(@current)
pub live far_calls = switching.far_calls(@current)
pub live switches = switching.switches(@current)
pub live waiting = @current.waiting()
pub live can_undo = @history.can_undo()
pub live can_redo = @history.can_redo()

// A tab misses the saves that other tabs make while it's frozen or in the back/forward cache. So a
// change starts from here, and not from `current`, or it could erase their work.
pub fn newest() -> Layout {
  @store.read_again()
  @current
}

// An edit was chosen from what the page showed, so it's refused if that was out of date.
fn as_shown() -> Layout fails Mistake {
  shown = copy @current
  now = newest()
  if now != shown {
    fail Mistake { message: "The project was changed in another tab, so try that again." }
  }

  now
}

pub fn change_to(next: Layout) {
  if next == @current { return }
  @history.record(@current)
  @store.set(Stored { layout: next })
}

pub fn step_back() {
  var earlier = newest()
  if @history.undo(edit earlier) { @store.set(Stored { layout: earlier }) }
}

pub fn step_forward() {
  var later = newest()
  if @history.redo(edit later) { @store.set(Stored { layout: later }) }
}

// Adds a piece, or replaces the one that has this id.
pub fn put(id: Id, piece: Piece) fails Mistake {
  now = as_shown()
  next = edits.with_piece(now, id, piece) catch fault { fail Mistake { message: explain(fault) } }

  change_to(next)
}

pub fn remove(id: Id) fails Mistake {
  now = as_shown()
  change_to(edits.without_piece(now, id) catch _ { panic("a removal breaks no rule") })
}

pub fn set_cartridge(cartridge: Cartridge) fails Mistake {
  now = as_shown()
  next = edits.with_cartridge(now, cartridge) catch fault {
    fail Mistake { message: explain(fault) }
  }

  change_to(next)
}
