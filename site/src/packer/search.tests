// How near the search comes to the best packing there is, on games that are small enough to know
// it.
import ../rules/edits
import ../rules/samples { art }
import ./exhaustive { Cost, fewest_possible_switches, possible_costs }
import ./games { outgrown_game, scattered_game, small_game }
import ./judging { cost_between }
import ./pack { pack }

// It's none if the packing left a piece waiting.
fn cost_of_packing(before: Layout, goal: Goal) -> Cost? {
  after = pack(before, goal, rounds: 2000)
  if after.is_complete() { cost_between(before, after) } else { none }
}

test "small games get the best packing that there is" {
  set_time_limit(120s)
  has_fetches = each(false, true)
  for seed in 0..100 {
    layout = small_game(seed, has_fetches)
    found = cost_of_packing(layout, :fewest_switches)?.switches
    expect (seed, found) == (seed, fewest_possible_switches(layout))
  }
}

const game_count = 300

// `fit` tries only a few orders within a bank, so the best packing is missed when it needs an odd
// order in a crowded one. Of 4,000 games, Pack missed it in 4, and Fit in did in 82.
// With fetches they missed it in 7 and 12, and with one fixed bank but no fetches in 15 and 63.
const most_misses_by_pack = 1
const most_misses_by_fit_in = 6

test "with pins and alignment, Pack nearly always finds the fewest switches" {
  set_time_limit(240s)
  has_fetches = each(false, true)
  var misses = List<Int>(), solvable = 0
  for seed in 0..game_count {
    var rng = random.new(seed)
    layout = scattered_game(edit rng, has_fetches)
    best = fewest_possible_switches(layout)
    found = cost_of_packing(layout, :fewest_switches)?.switches
    if found is some(count) { expect best is some(least) and least <= count }
    if found != best { misses.push(seed) }
    if best is not none { solvable += 1 }
  }

  expect misses.size <= most_misses_by_pack and solvable >= game_count * 2 / 3
}

// Among ways that move as few others, it's best for waiting pieces to go back where they were, and
// then to have few switches.
fn gentleness(cost: Cost) -> (Int, Int, Int) { (cost.displaced, cost.moves, cost.switches) }

test "Fit in moves no others if it needn't, and nearly always the fewest that it could" {
  set_time_limit(240s)
  has_fetches = each(false, true)
  var misses = List<Int>(), crowded = 0
  for seed in 0..game_count {
    var rng = random.new(seed)
    layout = outgrown_game(edit rng, has_fetches)
    best = possible_costs(layout).map(gentleness).min()
    found = cost_of_packing(layout, :fewest_moves).map(gentleness)
    if found is some(cost) { expect best is some(least) and least <= cost }
    if found != best { misses.push(seed) }
    (fewest, _, _) = best else continue
    if fewest == 0 { expect found?.0 == 0 } else { crowded += 1 }
  }

  expect misses.size <= most_misses_by_fit_in and crowded >= game_count / 3
}

test "a piece that's left without room costs the others no place, switch or move" {
  set_time_limit(240s)
  goal = each(Goal.fewest_switches, Goal.fewest_moves)
  has_fetches = each(false, true)
  var misses = List<Int>(), overfull = 0

  // Games with fetches more often leave a bank empty, so it takes more to find enough that don't.
  for seed in 0..if has_fetches { 2 * game_count } else { game_count } {
    var rng = random.new(seed)
    layout = outgrown_game(edit rng, has_fetches)
    costs = possible_costs(layout)
    if costs.is_empty() { continue }
    with_extra = edits.with_piece(layout, 7, art("extra", 900 + rng.below(125)))
    packed = pack(with_extra, goal, rounds: 2000)
    if not packed.pieces[7].is_waiting() { continue }
    overfull += 1
    found = cost_between(layout, packed)
    is_best = match goal {
      :fewest_switches => costs.all(cost => found.switches <= cost.switches)
      :fewest_moves => costs.all(cost => gentleness(found) <= gentleness(cost))
    }

    if packed.waiting() != [7] or not is_best { misses.push(seed) }
  }

  most_misses = if goal == :fewest_switches { most_misses_by_pack } else { most_misses_by_fit_in }
  expect misses.size <= most_misses and overfull >= game_count / 5
}
