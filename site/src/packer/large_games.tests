// Packing games of about 400 pieces.
import ../rules/cartridge { Cartridge }
import ../rules/edits
import ../rules/samples { art, layout_of }
import ../rules/switching { switches }
import ./games { large_game, planned_game, planned_game_with_fetches, resized, with_only_pins }
import ./judging { displaced }
import ./pack { pack }

test "a game of 384 pieces is packed, and then takes a larger level with few moves" {
  set_time_limit(120s)
  packed = pack(large_game(128), :fewest_switches)
  expect packed.is_complete()

  // Ten seeds gave from 14,598 to 15,546. A third as many rounds gives over 16,000, and it would be
  // 48,720 if every call were far.
  expect switches(packed) <= 15_800

  grown = resized(packed, 200, packed.pieces[200].size + 900)
  expect not grown.is_complete()
  repacked = pack(grown, :fewest_moves)
  expect repacked.is_complete()
  expect repacked.pieces.count((id, piece) => piece.spot != packed.pieces[id].spot) <= 4
  expect displaced(grown, repacked).size <= 1
}

test "384 pieces with no places are packed as well as the plan that they were made for" {
  set_time_limit(120s)
  plan = planned_game(32)
  packed = pack(with_only_pins(plan), :fewest_switches, seed: each(0..2))
  expect packed.is_complete() and switches(packed) <= switches(plan)
}

test "when a large game's banks come back, Fit in returns every piece to its place" {
  set_time_limit(120s)
  plan = planned_game(32)
  halved = edits.with_cartridge(plan, Cartridge { ..plan.cartridge, bank_count: 17 })
  expect pack(edits.with_cartridge(halved, plan.cartridge), :fewest_moves) == plan
}

test "a crowded bank or an overfull cartridge doesn't keep the search going" {
  crumbs = List.filled_by(400, i => art("crumb_{i}", 20 + i % 50, alignment: 16))
  two_banks = Cartridge { bank_size: 16384, bank_count: 2, fixed_count: 1 }
  expect pack(layout_of(crumbs, two_banks), :fewest_switches, rounds: 4000).is_complete()

  overfull = edits.with_cartridge(large_game(128), two_banks)
  expect 0 < pack(overfull, :fewest_switches, rounds: 4000).waiting().size < 350
}

test "376 pieces with fetches are packed as well as their plan, and Fit in returns them to it" {
  set_time_limit(120s)
  plan = planned_game_with_fetches(31)
  packed = pack(with_only_pins(plan), :fewest_switches, seed: each(0..2))
  expect packed.is_complete() and switches(packed) <= switches(plan)

  halved = edits.with_cartridge(plan, Cartridge { ..plan.cartridge, bank_count: 17 })
  expect pack(edits.with_cartridge(halved, plan.cartridge), :fewest_moves) == plan
}
