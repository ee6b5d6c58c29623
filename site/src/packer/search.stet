// Looks for a good packing by lifting a few pieces and placing them again, thousands of times.
// Early in each cycle it accepts drafts that are a little worse, so that it can get out of dead
// ends.
// What that can't reach in small steps is tried afterwards: clearing a large run of bytes, merging
// two banks, and starting afresh.
// Nothing here is trusted: its answer is only a proposal, which pack.stet checks.
import random { Rng }
import ../rules/cartridge { Place }
import ../rules/layout { Layout }
import ../rules/piece { Id }
import ./clearing { Manner, make_room }
import ./draft { Draft }
import ./lifting { lift_some }
import ./merging { merged }
import ./placing { place_waiting }
import ./puzzle { Puzzle }
import ./renumbering { nearer_home }
import ./request { Goal, first_seed }
import ./scoring { Scored, score_within }

const cycles = 4

// A round that takes more work than this counts as several, so that a large or crowded game gets
// fewer rounds and not a longer wait. A clock would do that too, but its answers wouldn't repeat.
const work_in_a_round = 4000

// Each try at making room halves the size of the pieces that it may push out. After `halvings` of
// them it starts over, and leaves more to chance.
const clearing_tries = 24
const halvings = 6

pub fn propose(layout: Layout, goal: Goal, rounds: Size, seed: Int) -> Map<Id, Place>? {
  if layout.pieces.is_empty() { return none }
  puzzle = Puzzle.of(layout)
  var rng = random.new(seed)
  var best = search(puzzle, goal, rounds, edit rng)
  if not best.is_complete() and packed_afresh(puzzle, goal, rounds, seed) is some(fresh) {
    best = cycle(fresh, fresh, puzzle, goal, rounds, false, edit rng)
    best = with_banks_merged(best, puzzle, goal, rounds, edit rng)
  }

  best.draft.places(puzzle)
}

// What Pack finds with only the pins' addresses given, if that has room for everything. It tries
// this seed, and the one that a page starts with.
fn packed_afresh(puzzle: Puzzle, goal: Goal, rounds: Size, seed: Int) -> Scored? {
  if puzzle.is_hopeless() { return none }
  fresh = puzzle.afresh()
  for fresh_seed in Set.of([seed, first_seed]) {
    has_just_failed = fresh_seed == seed and goal == :fewest_switches and fresh == puzzle
    if has_just_failed { continue }
    var rng = random.new(fresh_seed)
    found = search(fresh, :fewest_switches, rounds, edit rng)
    if found.is_complete() {
      return Scored.of(Draft.at(puzzle, nearer_home(puzzle, found.draft.places(fresh))), puzzle)
    }
  }

  none
}

fn search(puzzle: Puzzle, goal: Goal, rounds: Size, edit rng: Rng) -> Scored {
  var best = Scored.of(Draft.of(puzzle), puzzle)

  // Dropping placed pieces for a while is how a tight fit is found. But if some piece can't fit,
  // they never get back on, and those cycles are wasted. So more follow, which drop nothing.
  for may_drop in [true, false] {
    for _ in 0..cycles {
      best = cycle(copy best, best, puzzle, goal, rounds / cycles, may_drop, edit rng)
    }

    if best.is_complete() { break }
  }

  may_do_better = not best.is_complete() or (goal == :fewest_moves and best.score.displaced > 0)
  if may_do_better { best = with_room_made(best, puzzle, goal, rounds, edit rng) }
  with_banks_merged(best, puzzle, goal, rounds, edit rng)
}

// A merger may open the way to more savings, so the search goes on after each. It has to come last,
// for Pack to end where there's nothing left to merge.
fn with_banks_merged(
  take best: Scored,
  puzzle: Puzzle,
  goal: Goal,
  rounds: Size,
  edit rng: Rng,
) -> Scored {
  while goal == :fewest_switches and merged(best.draft, puzzle) is some(draft) {
    better = Scored.of(draft, puzzle)
    best = cycle(better, better, puzzle, goal, rounds / cycles, false, edit rng)
  }

  best
}

// A round lifts too few pieces to make room for a large one among dozens of small ones. So this
// tries pushing them all out at once, and searches on from there if that looks better.
fn with_room_made(
  take best: Scored,
  puzzle: Puzzle,
  goal: Goal,
  rounds: Size,
  edit rng: Rng,
) -> Scored {
  var lead: Scored? = none, work_left = rounds * work_in_a_round / 2
  may_drop = not puzzle.is_hopeless()

  // A game that already fits has had its long search.
  rounds_after = if not best.is_complete() { rounds } else { rounds / cycles }
  for tries in 0..clearing_tries {
    manner = Manner {
      largest_pushed: puzzle.cartridge.bank_size >> (tries % halvings),
      noise: F64(tries / halvings),
      most_work: work_left,
    }

    cleared = Scored.of(make_room(puzzle, manner, edit rng), puzzle)
    work_left -= cleared.draft.work
    is_whole = not drops_a_piece(cleared.draft, puzzle)
    if cleared.score.beats(lead?.score else best.score, goal) and (is_whole or may_drop) {
      lead = cleared
    }

    if cleared.score.beats(best.score, goal) and is_whole { best = cleared }
    if work_left <= 0 { break }
  }

  cycle(best, lead else return best, puzzle, goal, rounds_after, may_drop, edit rng)
}

// Searches on from `current`, and returns `best` unless it finds better.
fn cycle(
  take best: Scored,
  take current: Scored,
  puzzle: Puzzle,
  goal: Goal,
  rounds: Int,
  may_drop: Bool,
  edit rng: Rng,
) -> Scored {
  var work = 0
  budget = rounds * work_in_a_round
  while work < budget {
    var draft = copy current.draft
    draft.work = puzzle.nodes.size
    if work > 0 { lift_some(edit draft, puzzle, edit rng) }
    place_waiting(edit draft, puzzle, goal, edit rng)

    left = 1.0 - F64(work) / F64(budget)
    limit = current.score.loosened(goal, left * left * left * rng.float(), puzzle.nodes.size)
    is_allowed = may_drop or not drops_a_piece(draft, puzzle)
    accepted = if is_allowed { score_within(limit, edit draft, puzzle, goal) } else { none }
    work += max(draft.work, work_in_a_round)
    score = accepted else continue

    current = Scored { draft, score }
    if score.beats(best.score, goal) and not drops_a_piece(current.draft, puzzle) { best = current }
  }

  best
}

// The search may pass through such drafts, but it never ends on one.
fn drops_a_piece(draft: Draft, puzzle: Puzzle) -> Bool {
  draft.waiting().any(at => puzzle.nodes[at].was_placed)
}
