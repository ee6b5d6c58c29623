// Finds banks for the pieces that are waiting in a draft. Code is only ever placed together with
// its data, or after it. The choices are greedy, with some chance in them, so that each try
// differs.
import random { Rng }
import ./bundles {
  bundle_for_fixed_bank, bundle_for_switchable_bank, bundle_with_fetches, keeps_ties,
}
import ./draft { Draft }
import ./puzzle { Puzzle }
import ./ranking { Rank, rank_of }
import ./request { Goal }

// How often shared data, or code that fetches, is sent to a fixed bank before it has to be.
const eager_hoist_chance = 0.3

// How often code that can go nowhere else gets the first pick of the fixed banks.
const needed_hoist_chance = 0.9

// How often code and what it fetches are first tried in one bank, and not one by one.
const gather_chance = 0.7

// How often a piece takes any bank that it can, and not the best one.
const whim_chance = 0.1

pub fn place_waiting(edit draft: Draft, puzzle: Puzzle, goal: Goal, edit rng: Rng) {
  var waiting = draft.waiting()
  rng.shuffle(edit waiting)
  if rng.chance(0.5) { waiting.sort_by(at => -weight_of(puzzle, at)) }

  // If fetched data were scattered first, its code would be left with only the fixed banks, which
  // might be full by then. So that code goes first, to a fixed bank or else along with its data.
  if puzzle.has_fetches { hoist_fetchers(edit draft, puzzle, waiting, edit rng) }
  for at in waiting {
    if not (puzzle.nodes[at].is_shared() and draft.is_waiting(at)) { continue }
    if rng.chance(eager_hoist_chance) { _ = hoist(edit draft, puzzle, at, edit rng) }
  }

  if puzzle.has_fetches { gather_fetchers(edit draft, puzzle, waiting, goal, edit rng) }
  for at in waiting {
    // If a bundle fits nowhere, moving some of its data to a fixed bank makes it smaller.
    while draft.is_waiting(at) and not place(edit draft, puzzle, at, goal, edit rng) {
      var data =
        bundle_for_switchable_bank(draft, puzzle, at).filter(it => not puzzle.nodes[it].is_code)
      rng.shuffle(edit data)
      if not data.any(it => hoist(edit draft, puzzle, it, edit rng)) { break }
    }
  }
}

fn hoist_fetchers(edit draft: Draft, puzzle: Puzzle, waiting: [Int], edit rng: Rng) {
  fetchers = waiting.filter(at => puzzle.nodes[at].is_fetcher())
  for at in fetchers.sorted_by(at => not puzzle.nodes[at].needs_fixed_bank) {
    is_needed = puzzle.nodes[at].needs_fixed_bank
    if rng.chance(if is_needed { needed_hoist_chance } else { eager_hoist_chance }) {
      _ = hoist(edit draft, puzzle, at, edit rng)
    }
  }
}

fn gather_fetchers(edit draft: Draft, puzzle: Puzzle, waiting: [Int], goal: Goal, edit rng: Rng) {
  fetchers = waiting.filter(at => puzzle.nodes[at].is_fetcher())
  if fetchers.is_empty() or not rng.chance(gather_chance) { return }
  for at in fetchers {
    if draft.is_waiting(at) and bundle_with_fetches(draft, puzzle, at) is some(bundle) {
      _ = place_with(edit draft, puzzle, at, bundle, goal, edit rng)
    }
  }
}

fn weight_of(puzzle: Puzzle, at: Int) -> Int {
  puzzle.nodes[at].size + puzzle.nodes[at].partners.sum(it => puzzle.nodes[it].size)
}

// Puts data in a fixed bank, where all code can see it, or code, where it can fetch anything.
fn hoist(edit draft: Draft, puzzle: Puzzle, at: Int, edit rng: Rng) -> Bool {
  fixed = List.filled_by(puzzle.cartridge.fixed_count, bank => bank)
  bundle = bundle_for_fixed_bank(draft, puzzle, at)
  open =
    fixed.filter(it => keeps_ties(draft, puzzle, bundle, it) and draft.has_room(puzzle, bundle, it))
  bank = rng.choice(open) else return false
  for member in bundle { draft.add(puzzle, member, bank) }
  true
}

// Puts a piece in the best bank that has room for it and for all that has to go with it.
fn place(edit draft: Draft, puzzle: Puzzle, at: Int, goal: Goal, edit rng: Rng) -> Bool {
  place_with(edit draft, puzzle, at, bundle_for_switchable_bank(draft, puzzle, at), goal, edit rng)
}

// `for_switchable` is what goes in if the bank that's chosen is a switchable one.
fn place_with(
  edit draft: Draft,
  puzzle: Puzzle,
  at: Int,
  for_switchable: [Int],
  goal: Goal,
  edit rng: Rng,
) -> Bool {
  for_fixed = bundle_for_fixed_bank(draft, puzzle, at)
  draft.work += 3 * puzzle.cartridge.bank_count * for_switchable.size
  is_whim = rng.chance(whim_chance)

  var best: (Rank, Int)? = none
  for bank in 0..puzzle.cartridge.bank_count {
    bundle = if puzzle.cartridge.is_fixed(bank) { for_fixed[..] } else { for_switchable }
    if not keeps_ties(draft, puzzle, bundle, bank) { continue }
    luck = rng.below(1000)
    rank = if is_whim { Rank { luck } } else { rank_of(draft, puzzle, bundle, bank, goal, luck) }
    is_better = best.map(((best_rank, _)) => rank < best_rank) else true
    if is_better and draft.has_room(puzzle, bundle, bank) { best = (rank, bank) }
  }

  (_, bank) = best else return false
  for member in if puzzle.cartridge.is_fixed(bank) { for_fixed[..] } else { for_switchable } {
    draft.add(puzzle, member, bank)
  }

  true
}
