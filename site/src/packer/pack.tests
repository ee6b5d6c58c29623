// Games that are small enough to work out by hand, and the check on the search's answer.
import ../rules/cartridge { Cartridge }
import ../rules/piece { Spot }
import ../rules/samples { art, at, code, layout_of, pin, small, spots, was_at }

test "busy callers share a bank, and the rare call is the far one" {
  layout = layout_of([
    art("ballast", 1024, pin(0, 0)),
    code("a", 500, at(1, 1024), calls: [(2, 1), (3, 100)]),
    code("b", 500, at(1, 1524), calls: [(4, 100)]),
    code("c", 500, at(2, 1024)),
    code("d", 500, at(2, 1524)),
  ])
  expect switches(layout) == 400
  expect switches(pack(layout, :fewest_switches)) == 2
  expect pack(layout, :fewest_moves) == layout
}

test "a level that has grown moves, and its code goes back where it was" {
  layout = layout_of([
    code("logic", 100, was_at(1, 1024), reads: [1]),
    art("map", 400, was_at(1, 1124)),
    art("song", 50, at(1, 1300)),
    art("tiles", 50, at(1, 1350)),
  ])
  expect spots(pack(layout, :fewest_moves)) == [at(1, 1024), at(1, 1400), at(1, 1300), at(1, 1350)]
}

test "code and its data both move, if that spares a piece that was placed" {
  layout = layout_of([
    code("logic", 100, was_at(1, 1024), reads: [1]),
    art("map", 400, was_at(1, 1124)),
    art("song", 600, at(1, 1400)),
    art("ballast", 1024, pin(0, 0)),
  ])
  fitted = pack(layout, :fewest_moves)
  expect fitted.is_complete() and fitted.pieces[2].spot == at(1, 1400)
}

test "a cartridge is filled to its last byte" {
  sizes = [512, 300, 212, 400, 400, 224, 700, 162, 162, 341, 341, 342]
  layout = layout_of(List.filled_by(sizes.size, i => art("piece_{i}", sizes[i])))
  expect pack(layout, each(Goal.fewest_switches, Goal.fewest_moves)).is_complete()
}

test "a placed piece isn't thrown out for a larger one" {
  two = Cartridge { ..small, bank_count: 2 }
  layout = layout_of(
    [art("a", 600, at(0, 0)), art("b", 600, at(1, 1024)), art("c", 900), art("d", 9)],
    two,
  )
  expect pack(layout, :fewest_switches).waiting() == [2]
}

fn caller_and_callee(callee: Spot) -> Layout {
  layout_of([code("caller", 1, at(1, 1024), calls: [(1, 5)]), code("callee", 1, callee)])
}

test "the check refuses a piece taken off, more switches, or a move that saves none" {
  (near, far) = (caller_and_callee(at(1, 1025)), caller_and_callee(at(2, 1024)))
  waiting = caller_and_callee(was_at(2, 1024))
  expect is_setback(far, waiting) and is_setback(near, far)
  expect is_setback(far, caller_and_callee(at(3, 1024)))
  expect not (is_setback(far, near) or is_setback(far, far) or is_setback(waiting, far))
}

test "a piece that keeps waiting doesn't excuse a move that saves no switches" {
  (near, far) = (caller_and_callee(at(1, 1025)), caller_and_callee(at(2, 1024)))
  (better, worse) =
    (edits.with_piece(near, 2, art("huge", 2000)), edits.with_piece(far, 2, art("huge", 2000)))
  expect is_setback(better, worse) and not is_setback(worse, better)
}

fn banks_of(layout: Layout) -> List<Int> {
  layout.pieces.map((_, piece) => piece.place()?.bank else -1)
}

test "a player goes in the fixed bank with its two busiest songs, and needs such a bank" {
  songs = List.filled_by(6, i => art("song{i + 1}", 3000))
  player = code("player", 1500, fetches: [(1, 60), (2, 50), (3, 4), (4, 3), (5, 2), (6, 1)])
  hardware = Cartridge { bank_size: 8192, bank_count: 8, fixed_count: 1 }
  packed = pack(layout_of([player] + songs, hardware), :fewest_switches, seed: each(0..3))
  expect packed.is_complete() and switches(packed) == 20
  expect packed.ids_where(piece => piece.place()?.bank == 0) == [0, 1, 2]

  unfixed = layout_of([player] + songs, Cartridge { ..hardware, fixed_count: 0 })
  expect pack(unfixed, :fewest_switches).waiting() == [0]
}

fn with_boot_rate(layout: Layout, rate: Int) -> Layout {
  edits.with_piece(layout, 0, code("boot", 400, pin(0, 0), calls: [(1, rate)]))
}

test "a loader moves into the fixed bank and out again, as calls to it outweigh its fetches" {
  seed = each(0..3)
  game = layout_of(
    [code("boot", 400), code("loader", 300, fetches: [(2, 30)]), art("map", 700)],
    Cartridge { ..small, bank_count: 3 },
  )
  together = pack(with_boot_rate(game, 1), :fewest_switches, seed: seed)
  expect banks_of(together) is [0, 1, 1] | [0, 2, 2] and switches(together) == 2
  apart = pack(with_boot_rate(together, 100), :fewest_switches, seed: seed)
  expect banks_of(apart) == [0, 0, banks_of(together)[2]] and switches(apart) == 60
  expect switches(pack(with_boot_rate(apart, 1), :fewest_switches, seed: seed)) == 2
}

test "there may be nothing to pack" {
  expect pack(layout_of([]), :fewest_switches) == layout_of([])
}
