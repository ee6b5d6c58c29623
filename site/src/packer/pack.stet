// Packing. The search proposes, and the rules decide.
import ../rules/edits { rearranged }
import ../rules/layout { Layout }
import ../rules/promises { is_rearrangement }
import ./placing { Goal }
import ./search

const usual_rounds = 18_000

// Another seed tries other packings, so packing again may find a better one.
pub fn pack(layout: Layout, goal: Goal, seed: Int = 0, rounds: u16 = usual_rounds) -> Layout {
  claim is_rearrangement(layout, result)

  places = search.propose(layout, goal, rounds, seed) else return layout
  rearranged(layout, places) catch _ { panic("the search proposed a layout that breaks a rule") }
}
