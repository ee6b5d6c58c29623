// What has to go with a piece. Reads (rule 3) and fetches (rule 7) tie pieces together, and a
// bundle is a piece with all that those ties bring to the same bank.
import ./draft { Draft }
import ./puzzle { Node, Puzzle }

type Tie = read | fetch

// Whether a bundle in this bank would keep its ties to all the pieces that are placed.
pub fn keeps_ties(draft: Draft, puzzle: Puzzle, bundle: [Int], bank: Int) -> Bool {
  for at in bundle {
    node = puzzle.nodes[at]
    for partner in node.partners {
      if breaks(:read, puzzle, node, bank, draft.banks[partner]) { return false }
    }

    // Here and in `walk`, even looking at the empty lists slows a large game that has no fetches.
    if not puzzle.has_fetches { continue }
    for partner in node.fetch_partners {
      if breaks(:fetch, puzzle, node, bank, draft.banks[partner]) { return false }
    }
  }

  true
}

// Whether a piece in `bank` would break a tie to one in `partner_bank`, which is none if that
// waits.
fn breaks(tie: Tie, puzzle: Puzzle, node: Node, bank: Int, partner_bank: Int?) -> Bool {
  theirs = partner_bank else return false
  (running, target) = if node.is_code { (bank, theirs) } else { (theirs, bank) }
  match tie {
    :read => not puzzle.cartridge.sees(running, target)
    :fetch => not puzzle.cartridge.may_fetch(running, target)
  }
}

// Code takes its waiting data, and data leaves its readers behind.
pub fn bundle_for_fixed_bank(draft: Draft, puzzle: Puzzle, at: Int) -> List<Int> {
  node = puzzle.nodes[at]
  var bundle = node.partners.filter(it => node.is_code and draft.is_waiting(it))
  bundle.push(at)
  bundle
}

// Follows reads among the waiting pieces: code's data, that data's other readers, and so on.
pub fn bundle_for_switchable_bank(draft: Draft, puzzle: Puzzle, at: Int) -> List<Int> {
  walk(puzzle, at, none, (tie, _, partner) => tie == :read and draft.is_waiting(partner))
    else panic("there's no limit, and a waiting piece has no pin")
}

// Follows fetches among the waiting pieces too, though not to code that needs a fixed bank.
pub fn bundle_with_fetches(draft: Draft, puzzle: Puzzle, at: Int) -> List<Int>? {
  walk(puzzle, at, puzzle.cartridge.bank_size, (tie, _, partner) => {
    draft.is_waiting(partner) and (tie == :read or not puzzle.nodes[partner].needs_fixed_bank)
  })
}

// Follows reads among the waiting pieces as a bundle for that kind of bank does. It also pulls in
// each placed piece whose tie would otherwise break.
pub fn bundle_with_placed(draft: Draft, puzzle: Puzzle, at: Int, bank: Int) -> List<Int>? {
  hardware = puzzle.cartridge
  if puzzle.nodes[at].size > hardware.bank_size { return none }
  walk(puzzle, at, hardware.bank_size, (tie, node, partner) => if draft.is_waiting(partner) {
    tie == :read and (node.is_code or not hardware.is_fixed(bank))
  } else {
    breaks(tie, puzzle, node, bank, draft.banks[partner])
  })
}

// A piece, each partner of its that comes along, each of theirs, and so on. It's none if a piece
// that joins is pinned, or takes the bundle over `most_bytes`.
fn walk(
  puzzle: Puzzle,
  first: Int,
  most_bytes: Int?,
  comes_along: fn(Tie, Node, Int) -> Bool,
) -> List<Int>? {
  var bundle: List<Int> = [first], next = 0, bytes = puzzle.nodes[first].size
  while next < bundle.size {
    node = puzzle.nodes[bundle[next]]
    for tie in Tie.all {
      if tie == :fetch and not puzzle.has_fetches { break }
      for partner in if tie == :read { node.partners[..] } else { node.fetch_partners[..] } {
        if not comes_along(tie, node, partner) or bundle.has(partner) { continue }
        bundle.push(partner)
        bytes += puzzle.nodes[partner].size
        is_too_large = most_bytes is some(most) and bytes > most
        if is_too_large or puzzle.nodes[partner].is_pinned { return none }
      }
    }

    next += 1
  }

  bundle
}
