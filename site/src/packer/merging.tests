import random
import ../rules/cartridge { Cartridge }
import ../rules/layout { Layout }
import ../rules/piece { Spot }
import ../rules/samples { at, code, layout_of, pin }
import ../rules/switching { switches }
import ./games { clustered_game }
import ./judging { missed_saving }
import ./pack { pack }

const roomy = Cartridge { bank_size: 16384, bank_count: 4, fixed_count: 0 }

// Groups of 30 routines, each of which calls three others of its group. Each group's first also
// calls the next group's.
fn groups(count: Int, spot_of: fn(Int) -> Spot) -> Layout {
  layout_of(
    List.filled_by(30 * count, id => {
      var calls = [1, 2, 5].map(step => (id / 30 * 30 + (id + step) % 30, 60))
      if id % 30 == 0 and id / 30 < count - 1 { calls.push((id + 30, 60)) }
      code("r{id}", 100, spot_of(id), calls: calls)
    }),
    roomy,
  )
}

fn two_groups(pinned: [Int]) -> Layout {
  groups(2, id => if pinned.has(id) { pin(id / 30, 0) } else { at(id / 30, id % 30 * 100) })
}

fn banks_in_use(layout: Layout) -> List<Int> {
  [0, 1, 2, 3].filter(bank => layout.pieces.any((_, piece) => piece.place()?.bank == bank))
}

test "two groups that fit in one bank are brought together, unless pins keep them apart" {
  set_time_limit(120s)
  expect switches(two_groups([])) == 120 and switches(pack(two_groups([]), :fewest_switches)) == 0
  joined = pack(two_groups([0]), :fewest_switches)
  expect switches(joined) == 0 and banks_in_use(joined) == [0]
  expect pack(two_groups([0, 30]), :fewest_switches) == two_groups([0, 30])
  expect pack(two_groups([]), :fewest_moves) == two_groups([])
}

test "four groups with no addresses end in one bank" {
  set_time_limit(120s)
  packed = pack(groups(4, _ => :waiting(none)), :fewest_switches, seed: each(0..3))
  expect packed.is_complete() and switches(packed) == 0 and banks_in_use(packed).size == 1
}

// With few rounds, the search leaves more for the rule to catch.
test "Pack never ends where moving one bank's pieces into a gap in another would save switches" {
  set_time_limit(240s)
  rounds = each<u16>(4, 400)
  var tempting = 0
  for seed in 0..60 {
    var rng = random.new(seed)
    before = clustered_game(edit rng)
    if missed_saving(before) is not none { tempting += 1 }
    after = pack(before, :fewest_switches, seed: seed, rounds: rounds)
    expect (seed, missed_saving(after)) == (seed, none)
  }

  expect tempting >= 30
}
