// Finding room for a piece that has grown, when many others are in its way.
import random
import ../rules/cartridge { Cartridge }
import ../rules/piece { Piece }
import ../rules/samples { art, at, layout_of, pin }
import ./games { crowded_plan, outgrown, resized, sprite_game, tight_game, with_only_pins }
import ./judging { displaced, fewest_in_the_way }
import ./pack { pack }
import ./request { Goal, first_seed }

test "a grown level finds room among hundreds of sprites" {
  set_time_limit(240s)
  (count, size, free) = each((150, 128, 19_048), (400, 64, 12_648))
  grown = resized(pack(sprite_game(count, size), :fewest_switches), 1, 15_000)
  after = pack(grown, each(Goal.fewest_moves, Goal.fewest_switches), seed: 1)
  expect displaced(grown, after).size == fewest_in_the_way(grown, 15_000)
  expect after.is_complete() and after.pieces[0].spot == pin(0, 0)
  expect after.cartridge.capacity() - after.pieces.values().sum(piece => piece.size) == free
}

test "a level that needs a whole bank moves just that bank's pieces" {
  set_time_limit(240s)
  count = each(32, 48)
  sprites = List.filled_by(3 * count, i => art("s{i}", 64, at(i / count, i % count * 64)))
  before = layout_of(sprites + [art("cave", 8192)], Cartridge {
    bank_size: 8192,
    bank_count: 3,
    fixed_count: 0,
  })

  after = pack(before, :fewest_moves)
  expect after.is_complete()
  bank = after.pieces[3 * count].place()?.bank
  expect displaced(before, after) == before.ids_where(piece => piece.place()?.bank == bank)
}

test "where packing afresh finds room for everything, so do Fit in and Pack" {
  set_time_limit(240s)
  percent = each<Int?>(60, 90, 98, none)
  var fitting = 0
  for seed in 0..12 {
    var rng = random.new(seed)
    grown = match percent {
      some(full) => outgrown(crowded_plan(edit rng, full), 200)
      none => tight_game(edit rng)
    }

    fits_afresh = [first_seed, seed].any(
      it => pack(with_only_pins(grown), :fewest_switches, seed: it, rounds: 200).is_complete()
    )
    if not fits_afresh { continue }
    fitting += 1
    for goal in Goal.all {
      expect (seed, goal, pack(grown, goal, seed: seed, rounds: 200).waiting()) == (seed, goal, [])
    }
  }

  expect fitting >= 6
}

test "where small pieces have gaps to go to, Fit in moves just the fewest that are in the way" {
  set_time_limit(240s)
  for seed in 0..20 {
    var rng = random.new(seed), pieces = List<Piece>()
    for bank in 0..4 {
      var address = 0
      while address < 980 {
        size = 4 + rng.below(20)
        spot = if bank == 0 and rng.chance(0.05) { pin(bank, address) } else { at(bank, address) }
        pieces.push(art("p{pieces.size}", size, spot))
        address += size + if rng.chance(0.2) { 30 + rng.below(40) } else { 0 }
      }
    }

    size = 600 + rng.below(425)
    before = layout_of(pieces + [art("cave", size)], Cartridge {
      bank_size: 1024,
      bank_count: 4,
      fixed_count: 0,
    })

    after = pack(before, :fewest_moves, rounds: 200)
    expect (seed, after.is_complete(), some(displaced(before, after).size))
      == (seed, true, fewest_in_the_way(before, size))
  }
}
