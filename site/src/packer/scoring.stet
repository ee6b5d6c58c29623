// How good a draft is.
import ./draft { Draft, Kept }
import ./puzzle { Puzzle }
import ./request { Goal }

// About how many pieces a round of the search lifts.
const typical_lift = 8.0

// `far_rate` is the calls and fetches a second that switch banks. `moves` counts the pieces that
// aren't at their last place, and `displaced` those of them that weren't waiting.
pub data Score { waiting_bytes: Int, far_rate: Int, moves: Int, displaced: Int }

fn Score.of(draft: Draft, puzzle: Puzzle, kept: Kept) -> Score {
  Score {
    waiting_bytes: draft.waiting().sum(at => puzzle.nodes[at].size),
    far_rate: draft.far_rate(puzzle),
    moves: puzzle.nodes.size - kept.all,
    displaced: puzzle.placed_count - kept.placed,
  }
}

pub fn Score.beats(self, other: Score, goal: Goal) -> Bool {
  @by_importance(goal) < other.by_importance(goal)
}

fn Score.by_importance(self, goal: Goal) -> (Int, Int, Int, Int) {
  match goal {
    :fewest_switches => (@waiting_bytes, @far_rate, @moves, @displaced)
    :fewest_moves => (@waiting_bytes, @displaced, @moves, @far_rate)
  }
}

// A somewhat worse score, by the measure that the goal cares most about.
pub fn Score.loosened(self, goal: Goal, heat: F64, piece_count: Int) -> Score {
  match goal {
    :fewest_switches => Score { ..self, far_rate: with_slack(@far_rate, heat, piece_count) }
    :fewest_moves => Score { ..self, displaced: with_slack(@displaced, heat, piece_count) }
  }
}

// At a `heat` of 1, the slack is the share of the amount that belongs to as many pieces as a round
// lifts.
fn with_slack(amount: Int, heat: F64, piece_count: Int) -> Int {
  slack = heat * (F64(amount) * typical_lift / F64(piece_count) + 3.0)
  amount + slack.to_int_clamped(0, amount + 3)
}

// A draft whose addresses have been found.
pub data Scored { draft: Draft, score: Score }

// The draft has to be one whose banks are known to fit together.
pub fn Scored.of(take draft: Draft, puzzle: Puzzle) -> Scored {
  kept = draft.find_addresses(puzzle) else panic("each bank's pieces fit together")
  Scored { score: Score.of(draft, puzzle, kept), draft }
}

pub fn Scored.is_complete(self) -> Bool { @score.waiting_bytes == 0 }

// Finds the draft's addresses and its score. It's none if there are no such addresses, or if the
// score is worse than `limit`.
pub fn score_within(limit: Score, edit draft: Draft, puzzle: Puzzle, goal: Goal) -> Score? {
  if limit.beats(Score.of(draft, puzzle, in_old_banks(draft, puzzle)), goal) { return none }
  kept = try draft.find_addresses(puzzle)
  score = Score.of(draft, puzzle, kept)
  if limit.beats(score, goal) { none } else { score }
}

// No more pieces than this can be at their old addresses, and it's much quicker to count.
fn in_old_banks(draft: Draft, puzzle: Puzzle) -> Kept {
  var kept = Kept {}
  for at, node in puzzle.nodes {
    if node.home is some(home) and draft.banks[at] == home.bank {
      kept.all += 1
      if node.was_placed { kept.placed += 1 }
    }
  }

  kept
}
