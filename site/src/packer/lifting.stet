// Takes a few pieces out of a draft, so that they can be placed again in some better way.
import random { Rng }
import ./draft { Draft }
import ./puzzle { Puzzle }

const longest_walk = 6
const most_from_a_bank = 8

// How often code and what it fetches are lifted together.
const follow_chance = 0.5

// Lifts pieces that are linked to each other, so that they can move together, and then some of
// their neighbors, to make room.
pub fn lift_some(edit draft: Draft, puzzle: Puzzle, edit rng: Rng) {
  var at = starting_piece(draft, puzzle, edit rng)
  follows_fetches = puzzle.has_fetches and rng.chance(follow_chance)
  var banks: List<Int> = [
    rng.below(puzzle.cartridge.bank_count),
    rng.below(max(1, puzzle.cartridge.fixed_count)),
  ]
  for _ in 0..=rng.below(longest_walk) {
    if draft.banks[at] is some(bank) { banks.push(bank) }
    if puzzle.nodes[at].home is some(home) { banks.push(home.bank) }
    lift(edit draft, puzzle, at, follows_fetches)
    at = linked_piece(puzzle, at, edit rng) else rng.below(puzzle.nodes.size)
  }

  for _ in 0..rng.below(4) {
    members = draft.members(banks[rng.below(banks.size)])
    count = min(members.size, 1 + rng.below(most_from_a_bank))
    for member in rng.sample(members, count) { lift(edit draft, puzzle, member, follows_fetches) }
  }
}

// Pieces that are waiting get half of the attention.
fn starting_piece(draft: Draft, puzzle: Puzzle, edit rng: Rng) -> Int {
  if rng.chance(0.5) and rng.choice(draft.waiting()) is some(at) { return at }
  rng.below(puzzle.nodes.size)
}

fn linked_piece(puzzle: Puzzle, at: Int, edit rng: Rng) -> Int? {
  node = puzzle.nodes[at]
  by_edges = node.edges.map(edge => if edge.from == at { edge.to } else { edge.from })
  rng.choice(by_edges + node.partners)
}

// Data takes its readers with it. Code takes its data, apart from what's shared in a fixed bank.
fn lift(edit draft: Draft, puzzle: Puzzle, first: Int, follows_fetches: Bool) {
  var pending: List<Int> = [first]

  // A piece may be waiting only because the other ends of its fetches are in the wrong banks.
  if follows_fetches and draft.is_waiting(first) { pending = tied_by_fetches(draft, puzzle, first) }
  while pending.pop() is some(at) {
    node = puzzle.nodes[at]
    if node.is_pinned or draft.is_waiting(at) { continue }
    draft.remove(puzzle, at)
    pending.append(node.partners.filter(it => not is_shared_and_fixed(draft, puzzle, it)))
    if follows_fetches { pending.append(tied_by_fetches(draft, puzzle, at)) }
  }
}

// The other ends of a piece's fetches that would keep it from moving to another switchable bank.
fn tied_by_fetches(draft: Draft, puzzle: Puzzle, at: Int) -> List<Int> {
  node = puzzle.nodes[at]
  if node.needs_fixed_bank { return [] }
  node.fetch_partners.filter(
    it => draft.banks[it] is some(bank) and not puzzle.cartridge.is_fixed(bank)
  )
}

fn is_shared_and_fixed(draft: Draft, puzzle: Puzzle, at: Int) -> Bool {
  bank = draft.banks[at] else return false
  node = puzzle.nodes[at]
  not node.is_code and node.partners.size > 1 and puzzle.cartridge.is_fixed(bank)
}
