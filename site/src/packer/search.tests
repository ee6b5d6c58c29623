import ../rules/cartridge { Cartridge }
import ../rules/edits
import ../rules/piece { Piece }
import ../rules/samples { art, at, code, layout_of, pin }
import ../rules/switching { switches }
import ./exhaustive { Cost, possible_costs }
import ./pack { pack }

// Three pieces of code and four of data, on three banks. Some are aligned, and all are dropped at
// random places, where some are pinned. A game with fetches has one fixed bank, which leaves both
// kinds of bank to choose from.
fn scattered_game(edit rng: Rng, has_fetches: Bool) -> Layout {
  fixed_count = if has_fetches { 1 } else { rng.below(3) }
  hardware = Cartridge { bank_size: 1024, bank_count: 3, fixed_count }
  var layout = layout_of(
    List.filled_by(7, id => {
      (size, alignment) = (50 + rng.below(450), [1, 1, 16, 64, 256][rng.below(5)])
      if id >= 3 { return art("p{id}", size, alignment: alignment) }
      reads = [3, 4, 5, 6].filter(_ => rng.chance(0.2))
      calls = [0, 1, 2].filter(_ => rng.chance(0.6)).map(it => (it, 1 + rng.below(99)))
      fetches = [3, 4, 5, 6]
        .filter(it => has_fetches and not reads.has(it) and rng.chance(0.4))
        .map(it => (it, 1 + rng.below(99)))
      Piece { ..code("p{id}", size, reads: reads, calls: calls, fetches: fetches), alignment }
    }),
    hardware,
  )

  is_pinned = List.filled_by(7, _ => rng.chance(0.2))
  for _ in 0..100 {
    id = rng.choice(layout.waiting()) else break
    (piece, bank) = (layout.pieces[id], rng.below(3))
    address =
      (hardware.start(bank) + rng.below(1024 - piece.size)) / piece.alignment * piece.alignment
    spot = if is_pinned[id] { pin(bank, address) } else { at(bank, address) }
    layout = edits.with_piece(layout, id, Piece { ..piece, spot }) catch _ { continue }
  }

  layout
}

// Pieces grow, or are taken off as if they were new, until something waits.
fn outgrown_game(edit rng: Rng, has_fetches: Bool) -> Layout {
  var layout = scattered_game(edit rng, has_fetches)
  for _ in 0..20 {
    if not layout.is_complete() { break }
    id = rng.below(7)
    var piece = copy layout.pieces[id]
    piece.size += 1 + rng.below(200)
    if rng.chance(0.1) { piece.spot = :waiting(none) }
    layout = edits.with_piece(layout, id, piece) catch _ { continue }
  }

  layout
}

// It's none if the packing left a piece waiting.
fn cost_of_packing(before: Layout, goal: Goal) -> Cost? {
  after = pack(before, goal, rounds: 2000)
  if after.is_complete() { cost_between(before, after) } else { none }
}

fn cost_between(before: Layout, after: Layout) -> Cost {
  moved = before.pieces.filter_map(
    (id, piece) => if piece.last_place() == after.pieces[id].place() { none } else { some(piece) }
  )
  Cost {
    switches: switches(after),
    displaced: moved.count(piece => not piece.is_waiting()),
    moves: moved.size,
  }
}

const game_count = 300

// `fit` tries only a few orders within a bank, so the best packing is missed when it needs an odd
// order in a crowded one. Of 4,000 games, Pack missed it in 4, and Fit in did in 82.
// With fetches they missed it in 7 and 12, and with one fixed bank but no fetches in 15 and 63.
const most_misses_by_pack = 1
const most_misses_by_fit_in = 6

test "with pins and alignment, Pack nearly always finds the fewest switches" {
  set_time_limit(240s)
  has_fetches = each(false, true)
  var misses = List<Int>(), solvable = 0
  for seed in 0..game_count {
    var rng = random.new(seed)
    layout = scattered_game(edit rng, has_fetches)
    best = possible_costs(layout).map(cost => cost.switches).min()
    found = cost_of_packing(layout, :fewest_switches)?.switches
    if found is some(count) { expect best is some(least) and least <= count }
    if found != best { misses.push(seed) }
    if best is not none { solvable += 1 }
  }

  expect misses.size <= most_misses_by_pack and solvable >= game_count * 2 / 3
}

// Among ways that move as few others, it's best for waiting pieces to go back where they were, and
// then to have few switches.
fn gentleness(cost: Cost) -> (Int, Int, Int) { (cost.displaced, cost.moves, cost.switches) }

test "Fit in moves no others if it needn't, and nearly always the fewest that it could" {
  set_time_limit(240s)
  has_fetches = each(false, true)
  var misses = List<Int>(), crowded = 0
  for seed in 0..game_count {
    var rng = random.new(seed)
    layout = outgrown_game(edit rng, has_fetches)
    best = possible_costs(layout).map(gentleness).min()
    found = cost_of_packing(layout, :fewest_moves).map(gentleness)
    if found is some(cost) { expect best is some(least) and least <= cost }
    if found != best { misses.push(seed) }
    (fewest, _, _) = best else continue
    if fewest == 0 { expect found?.0 == 0 } else { crowded += 1 }
  }

  expect misses.size <= most_misses_by_fit_in and crowded >= game_count / 3
}

test "a piece that's left without room costs the others no place, switch or move" {
  set_time_limit(240s)
  goal = each(Goal.fewest_switches, Goal.fewest_moves)
  has_fetches = each(false, true)
  var misses = List<Int>(), overfull = 0

  // Games with fetches more often leave a bank empty, so it takes more to find enough that don't.
  for seed in 0..if has_fetches { 2 * game_count } else { game_count } {
    var rng = random.new(seed)
    layout = outgrown_game(edit rng, has_fetches)
    costs = possible_costs(layout)
    if costs.is_empty() { continue }
    with_extra = edits.with_piece(layout, 7, art("extra", 900 + rng.below(125)))
    packed = pack(with_extra, goal, rounds: 2000)
    if not packed.pieces[7].is_waiting() { continue }
    overfull += 1
    found = cost_between(layout, packed)
    is_best = match goal {
      :fewest_switches => costs.all(cost => found.switches <= cost.switches)
      :fewest_moves => costs.all(cost => gentleness(found) <= gentleness(cost))
    }

    if packed.waiting() != [7] or not is_best { misses.push(seed) }
  }

  most_misses = if goal == :fewest_switches { most_misses_by_pack } else { most_misses_by_fit_in }
  expect misses.size <= most_misses and overfull >= game_count / 5
}
