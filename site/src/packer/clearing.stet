// Makes room for waiting pieces by pushing out whatever is in their way, however much that is. What
// they push out then finds a place in the same way. Unlike the search's rounds, this goes by
// addresses, so a piece only moves if it's pushed, or has to follow another.
import random { Rng }
import ../rules/cartridge { Place }
import ../rules/piece { Id }
import ./bundles { bundle_with_placed }
import ./draft { Draft }
import ./fitting { Item, Strip }
import ./puzzle { Puzzle }
import ./ranking { Rank, rank_of }

// Pieces that are larger than `largest_pushed` stay, since they may be hard to place again. `noise`
// is how far chance may inflate a bank's cost. It gives up once it has done `most_work`.
pub data Manner { largest_pushed: Int, noise: F64, most_work: Int }

// Starts from the layout's own places. Some of the pieces that it pushed out may be left waiting.
pub fn make_room(puzzle: Puzzle, manner: Manner, edit rng: Rng) -> Draft {
  var site = Site.of(puzzle, manner.largest_pushed), has_placed = true

  // A piece that has been given a place is never pushed out of it, so this ends.
  while replace(edit has_placed, false) {
    for at in site.draft.waiting().sorted_by(at => -puzzle.nodes[at].size) {
      if site.draft.work >= manner.most_work { break }
      if not site.draft.is_waiting(at) { continue }
      site.carry_out(puzzle, site.best_plan(puzzle, at, manner.noise, edit rng) else continue)
      has_placed = true
    }
  }

  var cleared = Draft.at(puzzle, site.places(puzzle))
  cleared.work += site.draft.work
  cleared
}

// A draft, with a strip for each bank. The strips know a piece by its position in the puzzle, and
// so does `items`.
data Site { draft: Draft, strips: List<Strip>, items: List<Item> }

fn Site.of(puzzle: Puzzle, largest_pushed: Int) -> Site {
  hardware = puzzle.cartridge
  items = puzzle.nodes.map(node => node.item_in(node.home?.bank else 0))
  var strips = List.filled_by(hardware.bank_count, bank => Strip {
    start: hardware.start(bank),
    end: hardware.end(bank),
  })

  for at, node in puzzle.nodes {
    if node.was_placed and node.home is some(home) {
      is_firm = node.is_pinned or node.size > largest_pushed
      _ = strips[home.bank].put(at, items[at], home.address, is_firm)
    }
  }

  Site { draft: Draft.of(puzzle), strips, items }
}

fn Site.places(self, puzzle: Puzzle) -> Map<Id, Place> {
  var places = Map<Id, Place>()
  for bank, strip in @strips {
    for block in strip.blocks {
      places[puzzle.nodes[block.item].id] = Place { bank, address: block.start }
    }
  }

  places
}

// `strip` is the bank once `bundle` has gone in, and `pushed` has gone out.
data Plan { bank: Int, bundle: List<Int>, pushed: List<Int>, strip: Strip }

// The bank where the fewest placed pieces have to move.
fn Site.best_plan(edit self, puzzle: Puzzle, at: Int, noise: F64, edit rng: Rng) -> Plan? {
  var best: (Int, Rank, Plan)? = none
  for bank in 0..puzzle.cartridge.bank_count {
    bundle = bundle_with_placed(@draft, puzzle, at, bank) else continue
    @draft.work += bundle.size * (30 + 4 * @strips[bank].blocks.size)
    plan = @plan(puzzle, bundle, bank, false) else @plan(puzzle, bundle, bank, true) else continue
    moved = plan.pushed.size + bundle.count(member => not @draft.is_waiting(member))
    cost = (F64(moved) * (1.0 + noise * rng.float())).to_int_clamped(0, Int.max_value())
    rank = rank_of(@draft, puzzle, bundle, bank, :fewest_moves, rng.below(1000))
    if best is some((least, best_rank, _)) and (least, best_rank) <= (cost, rank) { continue }
    best = (cost, rank, plan)
  }

  best?.2
}

// One piece's cheapest address may leave no room for the next. Going `from_the_bottom` avoids that.
fn Site.plan(self, puzzle: Puzzle, bundle: [Int], bank: Int, from_the_bottom: Bool) -> Plan? {
  var strip = copy @strips[bank], pushed = List<Int>()
  for at in bundle.sorted_by(at => -puzzle.nodes[at].size) {
    item = puzzle.nodes[at].item_in(bank)
    address = if from_the_bottom {
      try strip.lowest_address(item)
    } else if item.home is some(home) and strip.is_free(item, home) {
      home
    } else {
      try strip.best_address(item, @items)
    }

    pushed.append(strip.put(at, item, address, is_firm: true))
  }

  Plan { bank, bundle, pushed, strip }
}

fn Site.carry_out(edit self, puzzle: Puzzle, take plan: Plan) {
  for at in plan.bundle {
    if @draft.banks[at] is some(bank) { @strips[bank].blocks.retain(block => block.item != at) }
    @draft.remove(puzzle, at)
    @draft.add(puzzle, at, plan.bank)
  }

  for at in plan.pushed { @draft.remove(puzzle, at) }
  @strips[plan.bank] = plan.strip
}
