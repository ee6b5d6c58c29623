// Finds banks for the pieces that are waiting in a draft. Code is only ever placed together with
// its data, or after it. The choices are greedy, with some chance in them, so that each try
// differs.
import random { Rng }
import ./draft { Draft }
import ./puzzle { Puzzle }

// What matters most, once as much as possible is on the cartridge. The other breaks ties.
pub type Goal = fewest_switches | fewest_moves

// How often shared data is sent to a fixed bank before it has to be.
const eager_hoist_chance = 0.3

// How often a piece takes any bank that it can, and not the best one.
const whim_chance = 0.1

pub fn place_waiting(edit draft: Draft, puzzle: Puzzle, goal: Goal, edit rng: Rng) {
  var waiting = draft.waiting()
  rng.shuffle(edit waiting)
  if rng.chance(0.5) { waiting.sort_by(at => -weight_of(puzzle, at)) }

  for at in waiting {
    is_shared = not puzzle.nodes[at].is_code and puzzle.nodes[at].partners.size > 1
    if is_shared and rng.chance(eager_hoist_chance) { _ = hoist(edit draft, puzzle, at, edit rng) }
  }

  for at in waiting {
    // If a bundle fits nowhere, moving some of its data to a fixed bank makes it smaller.
    while draft.is_waiting(at) and not place(edit draft, puzzle, at, goal, edit rng) {
      var data = bundle_of(draft, puzzle, at).filter(it => not puzzle.nodes[it].is_code)
      rng.shuffle(edit data)
      if not data.any(it => hoist(edit draft, puzzle, it, edit rng)) { break }
    }
  }
}

fn weight_of(puzzle: Puzzle, at: Int) -> Int {
  puzzle.nodes[at].size + puzzle.nodes[at].partners.sum(it => puzzle.nodes[it].size)
}

// Puts data in a fixed bank, where all code can see it.
fn hoist(edit draft: Draft, puzzle: Puzzle, at: Int, edit rng: Rng) -> Bool {
  fixed = List.filled_by(puzzle.cartridge.fixed_count, bank => bank)
  bank = rng.choice(fixed.filter(it => draft.has_room(puzzle, [at], it))) else return false
  draft.add(puzzle, at, bank)
  true
}

// Puts a piece in the best bank that has room for it and for all that has to go with it.
fn place(edit draft: Draft, puzzle: Puzzle, at: Int, goal: Goal, edit rng: Rng) -> Bool {
  (for_switchable, for_fixed) = (bundle_of(draft, puzzle, at), with_own_data(draft, puzzle, at))
  draft.work += 3 * puzzle.cartridge.bank_count * for_switchable.size
  is_whim = rng.chance(whim_chance)

  var best: (Rank, Int)? = none
  for bank in 0..puzzle.cartridge.bank_count {
    bundle = if puzzle.cartridge.is_fixed(bank) { for_fixed[..] } else { for_switchable[..] }
    if not keeps_sight(draft, puzzle, bundle, bank) { continue }
    luck = rng.below(1000)
    rank = if is_whim { Rank { luck } } else { rank_of(draft, puzzle, bundle, bank, goal, luck) }
    is_better = best.map(((best_rank, _)) => rank < best_rank) else true
    if is_better and draft.has_room(puzzle, bundle, bank) { best = (rank, bank) }
  }

  (_, bank) = best else return false
  for member in if puzzle.cartridge.is_fixed(bank) { for_fixed } else { for_switchable } {
    draft.add(puzzle, member, bank)
  }

  true
}

// The waiting pieces that have to share a switchable bank with this one: its data, that data's
// other readers, their data, and so on.
fn bundle_of(draft: Draft, puzzle: Puzzle, at: Int) -> List<Int> {
  var bundle: List<Int> = [at], next = 0
  while next < bundle.size {
    for partner in puzzle.nodes[bundle[next]].partners {
      if draft.is_waiting(partner) { bundle.push_unique(partner) }
    }

    next += 1
  }

  bundle
}

// In a fixed bank, data can leave its readers behind.
fn with_own_data(draft: Draft, puzzle: Puzzle, at: Int) -> List<Int> {
  node = puzzle.nodes[at]
  var bundle = node.partners.filter(it => node.is_code and draft.is_waiting(it))
  bundle.push(at)
  bundle
}

fn keeps_sight(draft: Draft, puzzle: Puzzle, bundle: [Int], bank: Int) -> Bool {
  bundle.all(at => puzzle.nodes[at].partners.all(partner => {
    theirs = draft.banks[partner] else return true
    (running, target) = if puzzle.nodes[at].is_code { (bank, theirs) } else { (theirs, bank) }
    puzzle.cartridge.sees(running, target)
  }))
}

// Lower is better. A tie spares the fixed banks, whose room is worth the most.
data Rank { first: Int = 0, second: Int = 0, is_fixed: Bool = false, luck: Int }
Rank is Ordered

fn rank_of(draft: Draft, puzzle: Puzzle, bundle: [Int], bank: Int, goal: Goal, luck: Int) -> Rank {
  far = bundle.sum(at => far_call_rate_in(draft, puzzle, at, bank))
  away = bundle.count(at => puzzle.nodes[at].home?.bank != bank)
  (first, second) = if goal == :fewest_switches { (far, away) } else { (away, far) }
  Rank { first, second, is_fixed: puzzle.cartridge.is_fixed(bank), luck }
}

// The far calls that a waiting piece would make and get in this bank.
fn far_call_rate_in(draft: Draft, puzzle: Puzzle, at: Int, bank: Int) -> Int {
  puzzle.nodes[at].edges.sum(edge => {
    is_caller = edge.caller == at
    theirs = draft.banks[if is_caller { edge.callee } else { edge.caller }] else return 0
    (from, to) = if is_caller { (bank, theirs) } else { (theirs, bank) }
    if puzzle.cartridge.sees(from, to) { 0 } else { edge.rate }
  })
}
