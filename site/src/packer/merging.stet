// Moves all of a bank's unpinned pieces into another bank, where that saves switches. The search's
// rounds can't do that for a large group, since moving only a part of it costs more than it saves.
import ./bundles { keeps_ties }
import ./draft { Draft }
import ./puzzle { Puzzle }

// Goes on until there's no such bank, and is none if there was none to begin with. The draft's
// addresses have to have been found.
pub fn merged(before: Draft, puzzle: Puzzle) -> Draft? {
  banks = List.filled_by(puzzle.cartridge.bank_count, bank => bank)
  var draft = copy before, sweeps = 0, has_merged = true
  while replace(edit has_merged, false) {
    sweeps += 1

    // Of two banks that could join, the one with fewer pieces moves.
    for from in banks.sorted_by(bank => draft.members(bank).size) {
      draft = moved_out(draft, puzzle, from) else continue
      has_merged = true
    }
  }

  if sweeps > 1 { draft } else { none }
}

// Sends them to the bank that saves the most, of those that can take them.
fn moved_out(before: Draft, puzzle: Puzzle, from: Int) -> Draft? {
  movers = before.members_by_address(from).filter(at => not puzzle.nodes[at].is_pinned)
  var draft = copy before
  for at in movers { draft.remove(puzzle, at) }

  rates = List.filled_by(
    puzzle.cartridge.bank_count,
    bank => (movers.sum(at => draft.far_rate_in(puzzle, at, bank)), bank),
  )
  for (_, to) in rates.filter(((rate, _)) => rate < rates[from].0).sorted() {
    if keeps_ties(draft, puzzle, movers, to) and draft.take_in(puzzle, movers, to) {
      _ = draft.find_addresses(puzzle) else panic("pins fit where they are")
      return draft
    }
  }

  none
}
