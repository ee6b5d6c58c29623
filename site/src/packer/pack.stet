// Packing. The search proposes, and the rules decide.
import ../rules/edits { rearranged }
import ../rules/layout { Layout }
import ../rules/promises { is_rearrangement }
import ../rules/switching { switches, switches_in_play }
import ./request { Goal, first_seed }
import ./search

const usual_rounds = 18_000

// Another seed tries other packings, so packing again may find a better one.
pub fn pack(
  layout: Layout,
  goal: Goal,
  seed: Int = first_seed,
  rounds: u16 = usual_rounds,
) -> Layout {
  claim is_rearrangement(layout, result)
  claim every id, piece in layout.pieces {
    piece.spot is :waiting(_) or result.pieces[id].place() is not none
  }

  // A game that fits is only changed to save switches.
  claim if layout.is_complete() {
    result == layout or switches_in_play(result) < switches_in_play(layout)
  }

  // So is one that doesn't fit, unless some waiting piece gets a place.
  claim result == layout
    or switches_in_play(result) < switches_in_play(layout)
    or any id, piece in layout.pieces {
      piece.spot is :waiting(_) and result.pieces[id].spot is :packed(_)
    }

  places = search.propose(layout, goal, rounds, seed) else return layout
  packed = rearranged(layout, places) catch _ {
    panic("the search proposed a layout that breaks a rule")
  }

  if is_setback(layout, packed) { panic("the search proposed a layout that's worse") }
  packed
}

fn is_setback(before: Layout, after: Layout) -> Bool {
  places_more =
    before.pieces.any((id, piece) => piece.is_waiting() and not after.pieces[id].is_waiting())
  before.pieces.any((id, piece) => not piece.is_waiting() and after.pieces[id].is_waiting())
    or (not places_more and after != before and switches(after) >= switches(before))
}
