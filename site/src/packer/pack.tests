import random
import ../rules/cartridge { Cartridge }
import ../rules/generated { any_cartridge, any_edit }
import ../rules/piece { Piece, Spot }
import ../rules/samples { art, at, code, layout_of, pin, small, spots, was_at }
import ../rules/switching { switches }
import ./games {
  large_game, planned_game, planned_game_with_fetches, resized, small_game, with_only_pins,
}
import ./merging { missed_saving }
import ./report { Move, Report }

test "busy callers share a bank, and the rare call is the far one" {
  layout = layout_of([
    art("ballast", 1024, pin(0, 0)),
    code("a", 500, at(1, 1024), calls: [(2, 1), (3, 100)]),
    code("b", 500, at(1, 1524), calls: [(4, 100)]),
    code("c", 500, at(2, 1024)),
    code("d", 500, at(2, 1524)),
  ])
  expect switches(layout) == 400
  expect switches(pack(layout, :fewest_switches)) == 2
  expect pack(layout, :fewest_moves) == layout
}

test "a level that has grown moves, and its code goes back where it was" {
  layout = layout_of([
    code("logic", 100, was_at(1, 1024), reads: [1]),
    art("map", 400, was_at(1, 1124)),
    art("song", 50, at(1, 1300)),
    art("tiles", 50, at(1, 1350)),
  ])
  expect spots(pack(layout, :fewest_moves)) == [at(1, 1024), at(1, 1400), at(1, 1300), at(1, 1350)]
}

test "code and its data both move, if that spares a piece that was placed" {
  layout = layout_of([
    code("logic", 100, was_at(1, 1024), reads: [1]),
    art("map", 400, was_at(1, 1124)),
    art("song", 600, at(1, 1400)),
    art("ballast", 1024, pin(0, 0)),
  ])
  fitted = pack(layout, :fewest_moves)
  expect fitted.is_complete() and fitted.pieces[2].spot == at(1, 1400)
}

test "a cartridge is filled to its last byte" {
  sizes = [512, 300, 212, 400, 400, 224, 700, 162, 162, 341, 341, 342]
  layout = layout_of(List.filled_by(sizes.size, i => art("piece_{i}", sizes[i])))
  expect pack(layout, each(Goal.fewest_switches, Goal.fewest_moves)).is_complete()
}

test "a placed piece isn't thrown out for a larger one" {
  two = Cartridge { ..small, bank_count: 2 }
  layout = layout_of(
    [art("a", 600, at(0, 0)), art("b", 600, at(1, 1024)), art("c", 900), art("d", 9)],
    two,
  )
  expect pack(layout, :fewest_switches).waiting() == [2]
}

fn caller_and_callee(callee: Spot) -> Layout {
  layout_of([code("caller", 1, at(1, 1024), calls: [(1, 5)]), code("callee", 1, callee)])
}

test "the check refuses a piece taken off, more switches, or a move that saves none" {
  (near, far) = (caller_and_callee(at(1, 1025)), caller_and_callee(at(2, 1024)))
  waiting = caller_and_callee(was_at(2, 1024))
  expect is_setback(far, waiting) and is_setback(near, far)
  expect is_setback(far, caller_and_callee(at(3, 1024)))
  expect not (is_setback(far, near) or is_setback(far, far) or is_setback(waiting, far))
}

test "a piece that keeps waiting doesn't excuse a move that saves no switches" {
  (near, far) = (caller_and_callee(at(1, 1025)), caller_and_callee(at(2, 1024)))
  (better, worse) =
    (edits.with_piece(near, 2, art("huge", 2000)), edits.with_piece(far, 2, art("huge", 2000)))
  expect is_setback(better, worse) and not is_setback(worse, better)
}

fn banks_of(layout: Layout) -> List<Int> {
  layout.pieces.map((_, piece) => piece.place()?.bank else -1)
}

test "a player goes in the fixed bank with its two busiest songs, and needs such a bank" {
  songs = List.filled_by(6, i => art("song{i + 1}", 3000))
  player = code("player", 1500, fetches: [(1, 60), (2, 50), (3, 4), (4, 3), (5, 2), (6, 1)])
  hardware = Cartridge { bank_size: 8192, bank_count: 8, fixed_count: 1 }
  packed = pack(layout_of([player] + songs, hardware), :fewest_switches, seed: each(0..3))
  expect packed.is_complete() and switches(packed) == 20
  expect packed.ids_where(piece => piece.place()?.bank == 0) == [0, 1, 2]

  unfixed = layout_of([player] + songs, Cartridge { ..hardware, fixed_count: 0 })
  expect pack(unfixed, :fewest_switches).waiting() == [0]
}

fn with_boot_rate(layout: Layout, rate: Int) -> Layout {
  edits.with_piece(layout, 0, code("boot", 400, pin(0, 0), calls: [(1, rate)]))
}

test "a loader moves into the fixed bank and out again, as calls to it outweigh its fetches" {
  seed = each(0..3)
  game = layout_of(
    [code("boot", 400), code("loader", 300, fetches: [(2, 30)]), art("map", 700)],
    Cartridge { ..small, bank_count: 3 },
  )
  together = pack(with_boot_rate(game, 1), :fewest_switches, seed: seed)
  expect banks_of(together) is [0, 1, 1] | [0, 2, 2] and switches(together) == 2
  apart = pack(with_boot_rate(together, 100), :fewest_switches, seed: seed)
  expect banks_of(apart) == [0, 0, banks_of(together)[2]] and switches(apart) == 60
  expect switches(pack(with_boot_rate(apart, 1), :fewest_switches, seed: seed)) == 2
}

test "there may be nothing to pack" {
  expect pack(layout_of([]), :fewest_switches) == layout_of([])
}

// Tries every bank for every piece. It's none if no way keeps the rules.
fn fewest_possible_switches(layout: Layout) -> Int? {
  (pieces, fixed) = (layout.pieces.values(), layout.cartridge.fixed_count)
  List
    .filled_by(3.pow(pieces.size), way => way)
    .filter_map(way => {
      banks = List.filled_by(pieces.size, i => way / 3.pow(i) % 3)
      var used = [0, 0, 0], total = 0
      for i, piece in pieces {
        used[banks[i]] += piece.size
        if piece.reads.any(it => banks[it] >= fixed and banks[it] != banks[i]) { return none }
        for call in piece.calls {
          if banks[call.callee] >= fixed and banks[call.callee] != banks[i] {
            total += 2 * call.rate
          }
        }

        for fetch in piece.fetches {
          if banks[fetch.target] >= fixed and banks[fetch.target] != banks[i] {
            if banks[i] >= fixed { return none }
            total += 2 * fetch.rate
          }
        }
      }

      if used.all(bytes => bytes <= 1024) { some(total) } else { none }
    })
    .min()
}

test "small games get the best packing that there is" {
  set_time_limit(120s)
  has_fetches = each(false, true)
  for seed in 0..100 {
    layout = small_game(seed, has_fetches)
    packed = pack(layout, :fewest_switches, rounds: 2000)
    found = if packed.is_complete() { some(switches(packed)) } else { none }
    expect (seed, found) == (seed, fewest_possible_switches(layout))
  }
}

type Slot = Int where 0 <= it < 7
type Bytes = Int where 1 <= it <= 1100
type Few = Int where 0 <= it <= 2

type Step =
  | resize(Slot, Bytes)
  | align(Slot, Few)
  | pin_at(Slot, bank: Few, Bytes)
  | link(Slot, Few)
  | fix_banks(Few)
  | repack(Goal)

// Returns the piece that a step asks for.
fn edited(layout: Layout, step: Step) -> (Int, Piece)? {
  match step {
    :resize(id, size) => (id, Piece { ..layout.pieces[id], size })
    :align(id, power) => (id, Piece { ..layout.pieces[id], alignment: 16.pow(power) })
    :pin_at(id, bank, offset) => (
      id,
      Piece { ..layout.pieces[id], spot: pin(bank, layout.cartridge.start(bank) + offset - 1) },
    )
    :link(id, target) => (id, Piece { ..layout.pieces[id], reads: [4 + target] })
    else => none
  }
}

test "through any session, pins stay, and packing only ever helps" (seed: u8, steps: List<Step>) {
  var layout = pack(small_game(seed, has_fetches: false), :fewest_switches, rounds: 40)
  for step in steps {
    before = copy layout
    change = edited(before, step)
    if change is some((id, piece)) {
      layout = edits.with_piece(before, id, piece) catch fault {
        // Only a pin is a reason to refuse a new size or alignment.
        expect piece.is_pinned() or fault is :links_from_data(_)
        continue
      }
    } else if step is :fix_banks(fixed_count) {
      layout = edits.with_cartridge(before, Cartridge { ..before.cartridge, fixed_count }) catch _ {
        expect before.pieces.any((_, piece) => piece.is_pinned())
        continue
      }
    } else if step is :repack(goal) {
      layout = pack(before, goal, rounds: 40)
      expect layout.waiting().all(id => before.waiting().has(id))
      expect not before.is_complete() or switches(layout) <= switches(before)
    }

    for id, piece in before.pieces {
      expect not piece.is_pinned() or change?.0 == id or layout.pieces[id].spot == piece.spot
    }
  }
}

// The other end of one of its fetches is in a switchable bank.
fn is_tied_by_a_fetch(layout: Layout, id: Int) -> Bool {
  layout.pieces.any((other_id, other) => {
    place = other.place() else return false
    not layout.cartridge.is_fixed(place.bank)
      and (other.has_fetch_of(id) or layout.pieces[id].has_fetch_of(other_id))
  })
}

fn expect_sound_packing(before: Layout, after: Layout) {
  for id, piece in before.pieces {
    expect not piece.is_pinned() or after.pieces[id].spot == piece.spot
    expect piece.is_waiting() or not after.pieces[id].is_waiting()
  }

  // The search may miss a tight fit, but not an empty bank for a piece that can go anywhere.
  hardware = after.cartridge
  banks_in_use = Set.of(after.pieces.filter_map((_, piece) => piece.place()?.bank))
  for id, piece in after.pieces {
    goes_anywhere = piece.reads.is_empty()
      and after.readers_of(id).is_empty()
      and not is_tied_by_a_fetch(after, id)
      and max(piece.size, piece.alignment) <= hardware.bank_size
    if goes_anywhere and piece.is_waiting() { expect banks_in_use.size == hardware.bank_count }
  }
}

fn expect_true_report(before: Layout, after: Layout) {
  var moves = List<Move>(), left_over = 0
  for id, piece in before.pieces {
    match (piece.spot, after.pieces[id].spot) {
      (_, :waiting(_)) => left_over += 1
      (:waiting(from), :packed(to)) if from != to => moves.push(Move { id, from, to })
      (:packed(from), :packed(to)) if from != to => moves.push(Move { id, from, to })
      else => {}
    }
  }

  given = Report { before, after }
  expect given.moves() == moves
  expect given.summary().starts_with("No room was found for {left_over} piece") == (left_over > 0)
}

test "any project, however it came about, is packed and reported on" (seed: u32) {
  set_time_limit(120s)
  var rng = random.new(seed)
  var layout = Layout.empty(any_cartridge(edit rng))
  for tries in 0..6 {
    for _ in 0..rng.below(12) {
      layout = any_edit(edit rng, layout) catch _ { continue }
    }

    goal: Goal = if rng.chance(0.5) { :fewest_switches } else { :fewest_moves }
    packed = pack(layout, goal, seed: tries, rounds: 40)
    expect_sound_packing(layout, packed)
    expect_true_report(layout, packed)
    expect goal == :fewest_moves or missed_saving(packed) is none
    layout = packed
  }
}

test "a game of 384 pieces is packed, and then takes a larger level with few moves" {
  set_time_limit(120s)
  packed = pack(large_game(128), :fewest_switches)
  expect packed.is_complete()

  // Ten seeds gave from 14,598 to 15,546. A third as many rounds gives over 16,000, and it would be
  // 48,720 if every call were far.
  expect switches(packed) <= 15_800

  grown = resized(packed, 200, packed.pieces[200].size + 900)
  expect not grown.is_complete()
  repacked = pack(grown, :fewest_moves)
  expect repacked.is_complete()
  expect repacked.pieces.count((id, piece) => piece.spot != packed.pieces[id].spot) <= 4
  expect grown.pieces.count((id, piece) => not piece.is_waiting() and repacked.pieces[id] != piece)
    <= 1
}

test "384 pieces with no places are packed as well as the plan that they were made for" {
  set_time_limit(120s)
  plan = planned_game(32)
  packed = pack(with_only_pins(plan), :fewest_switches, seed: each(0..2))
  expect packed.is_complete() and switches(packed) <= switches(plan)
}

test "when a large game's banks come back, Fit in returns every piece to its place" {
  set_time_limit(120s)
  plan = planned_game(32)
  halved = edits.with_cartridge(plan, Cartridge { ..plan.cartridge, bank_count: 17 })
  expect pack(edits.with_cartridge(halved, plan.cartridge), :fewest_moves) == plan
}

test "a crowded bank or an overfull cartridge doesn't keep the search going" {
  crumbs = List.filled_by(400, i => art("crumb_{i}", 20 + i % 50, alignment: 16))
  two_banks = Cartridge { bank_size: 16384, bank_count: 2, fixed_count: 1 }
  expect pack(layout_of(crumbs, two_banks), :fewest_switches, rounds: 4000).is_complete()

  overfull = edits.with_cartridge(large_game(128), two_banks)
  expect 0 < pack(overfull, :fewest_switches, rounds: 4000).waiting().size < 350
}

test "376 pieces with fetches are packed as well as their plan, and Fit in returns them to it" {
  set_time_limit(120s)
  plan = planned_game_with_fetches(31)
  packed = pack(with_only_pins(plan), :fewest_switches, seed: each(0..2))
  expect packed.is_complete() and switches(packed) <= switches(plan)

  halved = edits.with_cartridge(plan, Cartridge { ..plan.cartridge, bank_count: 17 })
  expect pack(edits.with_cartridge(halved, plan.cartridge), :fewest_moves) == plan
}
