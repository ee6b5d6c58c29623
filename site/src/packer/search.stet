// Looks for a good packing. Nothing here is trusted: its answer is only a proposal, which pack.stet
// checks.
//
// A press of Pack or Fit in goes through these stages, and keeps the best draft that it has seen.
//
// 1. `rearrange` lifts a few pieces and places them again, thousands of times.
// 2. `clear_the_way` pushes out all that's in a waiting piece's way at once.
// 3. `merge_banks` moves a whole bank's pieces into another.
// 4. If a piece still waits, `start_afresh` packs the game with only the pins' addresses given.
import random { Rng }
import ../rules/cartridge { Place }
import ../rules/layout { Layout }
import ../rules/piece { Id }
import ./clearing { Manner, make_room }
import ./draft { Draft }
import ./lifting { lift_some }
import ./merging { merged }
import ./placing { place_waiting }
import ./puzzle { Puzzle }
import ./request { Goal, first_seed }
import ./scoring { Scored, score_within }
import ./trading { nearer_home }

// The first stage shares its rounds among this many cycles.
const cycles = 4

// A round that takes more work than this counts as several, so that a large or crowded game gets
// fewer rounds and not a longer wait. A clock would do that too, but its answers wouldn't repeat.
const work_in_a_round = 4000

// Each try at clearing the way halves the size of the pieces that it may push out. After `halvings`
// of them it starts over, and leaves more to chance.
const clearing_tries = 24
const halvings = 6

pub fn propose(layout: Layout, goal: Goal, rounds: Size, seed: Int) -> Map<Id, Place>? {
  if layout.pieces.is_empty() { return none }
  var search = Search(Puzzle.of(layout), goal, rounds, seed)
  search.improve()
  if not search.best.is_complete() { search.start_afresh() }
  search.places()
}

// `best` never lacks a piece that the puzzle had placed.
type Search { puzzle: Puzzle, goal: Goal, rounds: Size, seed: Int, rng: Rng, best: Scored }

fn Search.new(take puzzle: Puzzle, goal: Goal, rounds: Size, seed: Int) -> Search {
  best = Scored.of(Draft.of(puzzle), puzzle)
  Search { puzzle, goal, rounds, seed, rng: random.new(seed), best }
}

fn Search.places(self) -> Map<Id, Place> { @best.draft.places(@puzzle) }

// Stages 1 to 3, which go on from where the pieces are.
fn Search.improve(edit self) {
  @rearrange()
  has_pushed_others = @goal == :fewest_moves and @best.score.displaced > 0
  if not @best.is_complete() or has_pushed_others { @clear_the_way() }
  @merge_banks()
}

// Stage 1. Dropping placed pieces for a while is how a tight fit is found. But if some piece can't
// fit, they never get back on, and those cycles are wasted. So more follow, which drop nothing.
fn Search.rearrange(edit self) {
  for may_drop in [true, false] {
    for _ in 0..cycles {
      @cycle(from: copy @best, rounds: @rounds / cycles, may_drop: may_drop)
    }

    if @best.is_complete() { break }
  }
}

// Stage 2. A round lifts too few pieces to make room for a large one among dozens of small ones. So
// this tries pushing them all out at once, and searches on from there if that looks better.
fn Search.clear_the_way(edit self) {
  var lead: Scored? = none, work_left = @rounds * work_in_a_round / 2
  may_drop = not @puzzle.is_hopeless()

  // A game that already fits has had its long search.
  rounds_after = if @best.is_complete() { @rounds / cycles } else { @rounds }
  for tries in 0..clearing_tries {
    manner = Manner {
      largest_pushed: @puzzle.cartridge.bank_size >> (tries % halvings),
      noise: F64(tries / halvings),
      most_work: work_left,
    }

    cleared = Scored.of(make_room(@puzzle, manner, edit @rng), @puzzle)
    work_left -= cleared.draft.work
    is_allowed = may_drop or not drops_a_piece(cleared.draft, @puzzle)
    if is_allowed and cleared.score.beats(lead?.score else @best.score, @goal) { lead = cleared }
    @keep_if_best(cleared)
    if work_left <= 0 { break }
  }

  @cycle(from: lead else return, rounds: rounds_after, may_drop: may_drop)
}

// Stage 3. A merger may open the way to more savings, so the search goes on after each. For Pack to
// end where there's nothing left to merge (rule 11), this has to follow every other change.
fn Search.merge_banks(edit self) {
  while @goal == :fewest_switches and merged(@best.draft, @puzzle) is some(draft) {
    @go_on_from(draft, rounds: @rounds / cycles)
  }
}

// Stage 4 (rule 10). It changes nothing unless it finds room for everything.
fn Search.start_afresh(edit self) {
  places = @packed_afresh() else return
  @go_on_from(Draft.at(@puzzle, nearer_home(@puzzle, places)), rounds: @rounds)
  @merge_banks()
}

// What stages 1 to 3 of Pack find with only the pins' addresses given, if that has room for
// everything. It tries this press's seed, and then the one that a page starts with.
fn Search.packed_afresh(self) -> Map<Id, Place>? {
  if @puzzle.is_hopeless() { return none }
  for seed in Set.of([@seed, first_seed]) {
    fresh = @puzzle.afresh()
    has_just_failed = seed == @seed and @goal == :fewest_switches and fresh == @puzzle
    if has_just_failed { continue }
    var search = Search(fresh, :fewest_switches, @rounds, seed)
    search.improve()
    if search.best.is_complete() { return search.places() }
  }

  none
}

// Takes a draft as the best so far, and looks for a better one near it.
fn Search.go_on_from(edit self, take draft: Draft, rounds: Int) {
  @best = Scored.of(draft, @puzzle)
  @cycle(from: copy @best, rounds: rounds, may_drop: false)
}

// Each round lifts a few pieces and places them again. The early ones accept drafts that are a
// little worse, so that the search can get out of dead ends.
fn Search.cycle(edit self, take from: Scored, rounds: Int, may_drop: Bool) {
  var current = from, work = 0
  budget = rounds * work_in_a_round
  while work < budget {
    var draft = copy current.draft
    draft.work = @puzzle.nodes.size
    if work > 0 { lift_some(edit draft, @puzzle, edit @rng) }
    place_waiting(edit draft, @puzzle, @goal, edit @rng)

    left = 1.0 - F64(work) / F64(budget)
    heat = left * left * left * @rng.float()
    limit = current.score.loosened(@goal, heat, @puzzle.nodes.size)
    is_allowed = may_drop or not drops_a_piece(draft, @puzzle)
    accepted = if is_allowed { score_within(limit, edit draft, @puzzle, @goal) } else { none }
    work += max(draft.work, work_in_a_round)
    score = accepted else continue

    current = Scored { draft, score }
    @keep_if_best(current)
  }
}

fn Search.keep_if_best(edit self, found: Scored) {
  if found.score.beats(@best.score, @goal) and not drops_a_piece(found.draft, @puzzle) {
    @best = found
  }
}

// The search may pass through such drafts, but it never ends on one.
fn drops_a_piece(draft: Draft, puzzle: Puzzle) -> Bool {
  draft.waiting().any(at => puzzle.nodes[at].was_placed)
}
