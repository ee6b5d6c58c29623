// Finding room for a piece that has grown, when many others are in its way.
import random { Rng }
import ./pack { pack }
import ./placing { Goal }
import ../rules/cartridge { Cartridge }
import ../rules/edits
import ../rules/layout { Layout }
import ../rules/piece { Piece }
import ../rules/samples { art, at, code, layout_of, pin }

fn resized(layout: Layout, id: Int, size: Int) -> Layout {
  edits.with_piece(layout, id, Piece { ..layout.pieces[id], size })
}

// The pieces that were placed, and are now somewhere else.
fn displaced(before: Layout, after: Layout) -> List<Int> {
  before.pieces.keys()
    .filter(id => not before.pieces[id].is_waiting() and after.pieces[id] != before.pieces[id])
}

fn sprite_game(count: Int, size: Int) -> Layout {
  layout_of(
    [code("engine", 12288, pin(0, 0)), art("cave", 4000)]
      + List.filled_by(count, i => art("sprite{i}", size)),
    Cartridge { bank_size: 16384, bank_count: 4, fixed_count: 1 },
  )
}

test "a grown level finds room among hundreds of sprites" {
  set_time_limit(240s)
  (count, size, free) = each((150, 128, 19_048), (400, 64, 12_648))
  grown = resized(pack(sprite_game(count, size), :fewest_switches), 1, 15_000)
  after = pack(grown, each(Goal.fewest_moves, Goal.fewest_switches), seed: 1)
  expect displaced(grown, after).size == fewest_in_the_way(grown, 15_000)
  expect after.is_complete() and after.pieces[0].spot == pin(0, 0)
  expect after.cartridge.capacity() - after.pieces.values().sum(piece => piece.size) == free
}

test "a level that needs a whole bank moves just that bank's pieces" {
  set_time_limit(240s)
  count = each(32, 48)
  sprites = List.filled_by(3 * count, i => art("s{i}", 64, at(i / count, i % count * 64)))
  before = layout_of(sprites + [art("cave", 8192)], Cartridge {
    bank_size: 8192,
    bank_count: 3,
    fixed_count: 0,
  })

  after = pack(before, :fewest_moves)
  expect after.is_complete()
  bank = after.pieces[3 * count].place()?.bank
  expect displaced(before, after) == before.ids_where(piece => piece.place()?.bank == bank)
}

// A game that's known to fit, with each bank `percent` full of small pieces and perhaps one large
// level. A few are aligned or pinned, and a few are code with links.
fn crowded_plan(edit rng: Rng, percent: Int) -> Layout {
  hardware = Cartridge { bank_size: 2048, bank_count: 3 + rng.below(3), fixed_count: rng.below(2) }
  var pieces = List<Piece>()
  for bank in 0..hardware.bank_count {
    (start, end) = (hardware.start(bank), hardware.start(bank) + 2048 * percent / 100)
    var address = start
    if bank == 1 or rng.chance(0.3) {
      size = (end - start) * (60 + rng.below(41)) / 100
      pieces.push(Piece { ..art("p{pieces.size}", size, at(bank, start)), kind: :level })
      address += size
    }

    while address < end {
      size = min(end - address, 8 + rng.below(50))
      spot = if rng.chance(0.01) { pin(bank, address) } else { at(bank, address) }
      alignment = if address % 8 == 0 and rng.chance(0.5) { 8 } else { 1 }
      seen = List
        .filled_by(pieces.size, id => id)
        .filter(
          id => not pieces[id].is_code()
            and pieces[id].place() is some(place)
            and hardware.sees(bank, place.bank)
        )
      pieces.push(
        if seen.size >= 2 and rng.chance(0.15) {
          targets = rng.sample(seen, 2)
          fetches = if rng.chance(0.2) { List.filled(1, (targets[1], 5)) } else { [] }
          code("p{pieces.size}", size, spot, reads: [targets[0]], fetches: fetches)
        } else {
          art("p{pieces.size}", size, spot, alignment)
        }
      )
      address += size
    }
  }

  layout_of(pieces, hardware)
}

fn with_only_pins(layout: Layout) -> Layout {
  layout_of(
    layout.pieces.map((_, piece) => if piece.is_pinned() {
      piece
    } else {
      Piece { ..piece, spot: :waiting(none) }
    }),
    layout.cartridge,
  )
}

// The plan's game, as it was packed when its levels were small, and with them grown since.
fn outgrown(plan: Layout, rounds: u16) -> Layout {
  levels = plan.ids_where(piece => piece.kind == :level)
  var layout = with_only_pins(plan)
  for id in levels { layout = resized(layout, id, 100) }
  layout = pack(layout, :fewest_switches, rounds: rounds)
  for id in levels { layout = resized(layout, id, plan.pieces[id].size) }
  layout
}

// Six banks that are nearly full, which the search only solves with luck. Most
// of the pieces have been put in other banks than the plan's.
fn tight_game(edit rng: Rng) -> Layout {
  var sizes = List<Int>()
  for _ in 0..6 {
    (first, second) = (200 + rng.below(200), 200 + rng.below(200))
    sizes.extend([first, second, 1024 - first - second - rng.below(40)])
  }

  rng.shuffle(edit sizes)
  var used = [0; 6]
  pieces = List.filled_by(sizes.size, id => {
    bank = used.find_where(bytes => bytes + sizes[id] <= 1024) else return art("p{id}", sizes[id])
    used[bank] += sizes[id]
    art("p{id}", sizes[id], at(bank, used[bank] - sizes[id]))
  })

  layout_of(pieces, Cartridge { bank_size: 1024, bank_count: 6, fixed_count: 0 })
}

test "where packing afresh finds room for everything, so do Fit in and Pack" {
  set_time_limit(240s)
  percent = each<Int?>(60, 90, 98, none)
  var fitting = 0
  for seed in 0..12 {
    var rng = random.new(seed)
    grown = match percent {
      some(full) => outgrown(crowded_plan(edit rng, full), 200)
      none => tight_game(edit rng)
    }

    // A page that's just been opened has the seed 0.
    fits_afresh = [0, seed].any(
      it => pack(with_only_pins(grown), :fewest_switches, seed: it, rounds: 200).is_complete()
    )
    if not fits_afresh { continue }
    fitting += 1
    for goal in Goal.all {
      expect (seed, goal, pack(grown, goal, seed: seed, rounds: 200).waiting()) == (seed, goal, [])
    }
  }

  expect fitting >= 6
}

// Tries every address in every bank.
fn fewest_in_the_way(layout: Layout, size: Int) -> Int? {
  hardware = layout.cartridge
  var counts = List<Int>()
  for bank in 0..hardware.bank_count {
    for address in hardware.start(bank)..=hardware.end(bank) - size {
      newcomer = art("newcomer", size, at(bank, address))
      in_the_way = layout.ids_where(piece => piece.overlaps(newcomer))
      if not in_the_way.any(id => layout.pieces[id].is_pinned()) { counts.push(in_the_way.size) }
    }
  }

  counts.min()
}

test "where small pieces have gaps to go to, Fit in moves just the fewest that are in the way" {
  set_time_limit(240s)
  for seed in 0..20 {
    var rng = random.new(seed), pieces = List<Piece>()
    for bank in 0..4 {
      var address = 0
      while address < 980 {
        size = 4 + rng.below(20)
        spot = if bank == 0 and rng.chance(0.05) { pin(bank, address) } else { at(bank, address) }
        pieces.push(art("p{pieces.size}", size, spot))
        address += size + if rng.chance(0.2) { 30 + rng.below(40) } else { 0 }
      }
    }

    size = 600 + rng.below(425)
    before = layout_of(pieces + [art("cave", size)], Cartridge {
      bank_size: 1024,
      bank_count: 4,
      fixed_count: 0,
    })

    after = pack(before, :fewest_moves, rounds: 200)
    expect (seed, after.is_complete(), some(displaced(before, after).size))
      == (seed, true, fewest_in_the_way(before, size))
  }
}
