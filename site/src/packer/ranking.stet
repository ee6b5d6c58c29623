// How good a bank is for a bundle of pieces.
import ./draft { Draft }
import ./puzzle { Puzzle }
import ./request { Goal }

// Lower is better. `cost` is by the measure that the goal cares most about, and `lesser_cost` by
// the other. A tie spares the fixed banks, whose room is worth the most.
pub data Rank { cost: Int = 0, lesser_cost: Int = 0, is_fixed: Bool = false, luck: Int }
pub Rank is Ordered

pub fn rank_of(
  draft: Draft,
  puzzle: Puzzle,
  bundle: [Int],
  bank: Int,
  goal: Goal,
  luck: Int,
) -> Rank {
  far_rate = bundle.sum(at => draft.far_rate_in(puzzle, at, bank))
  away_from_home = bundle.count(at => puzzle.nodes[at].home?.bank != bank)
  (cost, lesser_cost) = match goal {
    :fewest_switches => (far_rate, away_from_home)
    :fewest_moves => (away_from_home, far_rate)
  }

  Rank { cost, lesser_cost, is_fixed: puzzle.cartridge.is_fixed(bank), luck }
}
