// A packing in progress, which says what bank each piece is in. Addresses are only worked out when
// they're asked for, since most drafts are thrown away.
import ../rules/cartridge { Place }
import ../rules/piece { Id }
import ./fitting { Fit }
import ./puzzle { Puzzle }

// `padded` is what the members without pins would take if each one needed the most padding that it
// could. `fit` is forgotten whenever the members change.
data Load { members: List<Int> = [], used: Int = 0, padded: Int = 0, fit: Fit? = none }

// `work` is a rough count of the steps that have gone into it, by which the search paces itself.
pub type Draft { pub readonly banks: List<Int?>, loads: List<Load>, pub work: Int = 0 }

fn Draft.empty(puzzle: Puzzle) -> Draft {
  Draft {
    banks: List.filled(puzzle.nodes.size, none),
    loads: List.filled(puzzle.cartridge.bank_count, Load {}),
  }
}

// Starts with each piece where the layout has it.
pub fn Draft.of(puzzle: Puzzle) -> Draft {
  var draft = Draft.empty(puzzle)
  for at, node in puzzle.nodes {
    if node.was_placed and node.home is some(home) { draft.add(puzzle, at, home.bank) }
  }

  draft
}

// Has each piece in the bank that `places` gives it. It has that address too, unless other
// addresses would keep more of the bank at home.
pub fn Draft.at(puzzle: Puzzle, places: Map<Id, Place>) -> Draft {
  var draft = Draft.empty(puzzle)
  for at, node in puzzle.nodes {
    if places.get(node.id) is some(place) { draft.add(puzzle, at, place.bank) }
  }

  for bank, edit load in draft.loads {
    given = Fit.of(
      load.members.map(at => puzzle.nodes[at].item_in(bank)),
      load.members.map(at => Int(places[puzzle.nodes[at].id].address)),
    )
    load.fit = fitting.gentler(given, lay_out(puzzle, load.members, bank, edit draft.work))
  }

  draft
}

pub fn Draft.members(self, bank: Int) -> [Int] { @loads[bank].members }

pub fn Draft.is_waiting(self, at: Int) -> Bool { @banks[at] is none }

pub fn Draft.waiting(self) -> List<Int> {
  var waiting = List<Int>()
  for at, bank in @banks {
    if bank is none { waiting.push(at) }
  }

  waiting
}

pub fn Draft.add(edit self, puzzle: Puzzle, at: Int, bank: Int) {
  @banks[at] = bank
  @loads[bank].members.push(at)
  @loads[bank].count(puzzle, at, 1)
}

pub fn Draft.remove(edit self, puzzle: Puzzle, at: Int) {
  bank = @banks[at].take() else return
  @loads[bank].members.retain(member => member != at)
  @loads[bank].count(puzzle, at, -1)
}

fn Load.count(edit self, puzzle: Puzzle, at: Int, sign: Int) {
  node = puzzle.nodes[at]
  @used += sign * node.size
  if not node.is_pinned { @padded += sign * (node.size + node.alignment - 1) }
  @fit = none
}

pub fn Draft.has_room(edit self, puzzle: Puzzle, newcomers: [Int], bank: Int) -> Bool {
  load = @loads[bank]
  var totals = Load { used: load.used, padded: load.padded }
  for at in newcomers { totals.count(puzzle, at, 1) }

  if totals.used > puzzle.cartridge.bank_size { return false }
  totals.padded <= puzzle.open_runs[bank]
    or lay_out(puzzle, load.members + newcomers, bank, edit @work) is not none
}

// Adds the newcomers if they fit, whether in the bank's gaps or by moving what's there.
pub fn Draft.take_in(edit self, puzzle: Puzzle, newcomers: [Int], bank: Int) -> Bool {
  members = @loads[bank].members + newcomers
  if members.sum(at => puzzle.nodes[at].size) > puzzle.cartridge.bank_size { return false }
  in_gaps = fitting.fit_around(
    members.map(at => puzzle.nodes[at].item_in(bank)),
    @loads[bank].addresses(),
    puzzle.cartridge.start(bank),
    puzzle.cartridge.end(bank),
  )
  fit = fitting.gentler(in_gaps, lay_out(puzzle, members, bank, edit @work)) else return false
  for at in newcomers { @add(puzzle, at, bank) }
  @loads[bank].fit = fit
  true
}

// Finds addresses for a bank's members, and adds the steps that this takes to `work`.
fn lay_out(puzzle: Puzzle, members: [Int], bank: Int, edit work: Int) -> Fit? {
  work += members.size * (30 + members.size / 8)
  items = members.map(at => puzzle.nodes[at].item_in(bank))
  (start, end) = (puzzle.cartridge.start(bank), puzzle.cartridge.end(bank))
  quick = fitting.fit(items, start, end)

  // Fetches crowd pieces into fewer banks, where the quick fit misses more often. A game that has
  // none does without the cost of trying everything.
  if puzzle.has_fetches { fitting.fit_exactly(items, start, end, quick, edit work) } else { quick }
}

// How many pieces are at their old addresses, and how many of those weren't waiting.
pub data Kept { all: Int = 0, placed: Int = 0 }

// Gives every placed piece an address, and returns how many are at their old ones. It's none in the
// rare case that a bank no longer fits together after losing a piece.
pub fn Draft.find_addresses(edit self, puzzle: Puzzle) -> Kept? {
  var kept = Kept {}
  for bank, edit load in @loads {
    if load.fit is none { load.fit = lay_out(puzzle, load.members, bank, edit @work) }
    fit = try load.fit
    kept.all += fit.kept
    kept.placed += fit.undisturbed
  }

  kept
}

fn Load.addresses(self) -> [Int] {
  if @fit is some(fit) { fit.addresses } else { panic("the addresses haven't been found") }
}

pub fn Draft.members_by_address(self, bank: Int) -> List<Int> {
  load = @loads[bank]
  slots = List.filled_by(load.members.size, slot => slot)
  slots.sorted_by(slot => load.addresses()[slot]).map(slot => load.members[slot])
}

// The places that `find_addresses` found.
pub fn Draft.places(self, puzzle: Puzzle) -> Map<Id, Place> {
  var places = Map<Id, Place>()
  for bank, load in @loads {
    for slot, at in load.members {
      places[puzzle.nodes[at].id] = Place { bank, address: load.addresses()[slot] }
    }
  }

  places
}

pub fn Draft.far_rate(self, puzzle: Puzzle) -> Int {
  puzzle.edges.sum(edge => {
    from = @banks[edge.from] else return 0
    to = @banks[edge.to] else return 0
    if puzzle.cartridge.sees(from, to) { 0 } else { edge.rate }
  })
}

// The far calls and fetches that a waiting piece would make and get in this bank.
pub fn Draft.far_rate_in(self, puzzle: Puzzle, at: Int, bank: Int) -> Int {
  puzzle.nodes[at].edges.sum(edge => {
    is_outgoing = edge.from == at
    theirs = @banks[if is_outgoing { edge.to } else { edge.from }] else return 0
    (from, to) = if is_outgoing { (bank, theirs) } else { (theirs, bank) }
    if puzzle.cartridge.sees(from, to) { 0 } else { edge.rate }
  })
}
