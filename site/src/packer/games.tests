// The games that the packer's tests draw, from the smallest to the largest.
import random { Rng }
import ../rules/cartridge { Cartridge }
import ../rules/edits
import ../rules/layout { Layout }
import ../rules/piece { Piece }
import ../rules/samples { art, at, code, layout_of, pin }
import ./pack { pack }

pub fn resized(layout: Layout, id: Int, size: Int) -> Layout {
  edits.with_piece(layout, id, Piece { ..layout.pieces[id], size })
}

// The same game, with only the pins' addresses given.
pub fn with_only_pins(layout: Layout) -> Layout {
  layout_of(
    layout.pieces.map((_, piece) => if piece.is_pinned() {
      piece
    } else {
      Piece { ..piece, spot: :waiting(none) }
    }),
    layout.cartridge,
  )
}

// Four pieces of code and three of data, with links at random.
pub fn small_game(seed: Int, has_fetches: Bool) -> Layout {
  var rng = random.new(seed)
  pieces = List.filled_by(7, id => {
    size = 50 + rng.below(600)
    if id >= 4 { return art("p{id}", size) }
    reads = [4, 5, 6].filter(_ => rng.chance(0.3))
    calls = [0, 1, 2, 3].filter(_ => rng.chance(0.5)).map(it => (it, 1 + rng.below(99)))
    fetches = [4, 5, 6]
      .filter(it => has_fetches and not reads.has(it) and rng.chance(0.4))
      .map(it => (it, 1 + rng.below(99)))
    code("p{id}", size, reads: reads, calls: calls, fetches: fetches)
  })

  layout_of(pieces, Cartridge { bank_size: 1024, bank_count: 3, fixed_count: rng.below(3) })
}

// Three pieces of code and four of data, on three banks. Some are aligned, and all are dropped at
// random places, where some are pinned. A game with fetches has one fixed bank, which leaves both
// kinds of bank to choose from.
pub fn scattered_game(edit rng: Rng, has_fetches: Bool) -> Layout {
  fixed_count = if has_fetches { 1 } else { rng.below(3) }
  hardware = Cartridge { bank_size: 1024, bank_count: 3, fixed_count }
  var layout = layout_of(
    List.filled_by(7, id => {
      (size, alignment) = (50 + rng.below(450), [1, 1, 16, 64, 256][rng.below(5)])
      if id >= 3 { return art("p{id}", size, alignment: alignment) }
      reads = [3, 4, 5, 6].filter(_ => rng.chance(0.2))
      calls = [0, 1, 2].filter(_ => rng.chance(0.6)).map(it => (it, 1 + rng.below(99)))
      fetches = [3, 4, 5, 6]
        .filter(it => has_fetches and not reads.has(it) and rng.chance(0.4))
        .map(it => (it, 1 + rng.below(99)))
      Piece { ..code("p{id}", size, reads: reads, calls: calls, fetches: fetches), alignment }
    }),
    hardware,
  )

  is_pinned = List.filled_by(7, _ => rng.chance(0.2))
  for _ in 0..100 {
    id = rng.choice(layout.waiting()) else break
    (piece, bank) = (layout.pieces[id], rng.below(3))
    address =
      (hardware.start(bank) + rng.below(1024 - piece.size)) / piece.alignment * piece.alignment
    spot = if is_pinned[id] { pin(bank, address) } else { at(bank, address) }
    layout = edits.with_piece(layout, id, Piece { ..piece, spot }) catch _ { continue }
  }

  layout
}

// Pieces grow, or are taken off as if they were new, until something waits.
pub fn outgrown_game(edit rng: Rng, has_fetches: Bool) -> Layout {
  var layout = scattered_game(edit rng, has_fetches)
  for _ in 0..20 {
    if not layout.is_complete() { break }
    id = rng.below(7)
    var piece = copy layout.pieces[id]
    piece.size += 1 + rng.below(200)
    if rng.chance(0.1) { piece.spot = :waiting(none) }
    layout = edits.with_piece(layout, id, piece) catch _ { continue }
  }

  layout
}

// Each bank has a group of routines with their data, and a few calls lead to other banks. There are
// pins, holes, alignment and fetches, and sometimes a piece that has no room.
pub fn clustered_game(edit rng: Rng) -> Layout {
  hardware = Cartridge { bank_size: 2048, bank_count: 5, fixed_count: rng.below(3) }
  var pieces = List<Piece>(), routines = List<Int>(), data = List<Int>()
  for bank in 0..5 {
    var address = hardware.start(bank)
    first = pieces.size
    for id in first..first + 8 + rng.below(18) {
      (size, alignment) = (1 + rng.below(40), [1, 1, 4, 32][rng.below(4)])
      address = (address + rng.below(8)).ceil_div(alignment) * alignment
      spot = if rng.chance(0.02) { pin(bank, address) } else { at(bank, address) }
      address += size
      if rng.chance(0.3) {
        pieces.push(art("p{id}", size, spot, alignment))
        data.push(id)
        continue
      }

      seen = data.filter(it => it >= first or hardware.is_fixed(pieces[it].place()?.bank else 0))
      used = rng.sample(seen, min(seen.size, rng.below(3)))
      calls = routines.filter(it => rng.chance(if it >= first { 0.5 } else { 0.004 }))
      (reads, fetches) = (used[..min(1, used.size)], used[min(1, used.size)..])
      piece =
        code("p{id}", size, spot, reads, calls.map(it => (it, 60)), fetches.map(it => (it, 9)))
      pieces.push(Piece { ..piece, alignment })
      routines.push(id)
    }
  }

  if rng.chance(0.3) { pieces.push(art("extra", 1900 + rng.below(200))) }
  layout_of(pieces, hardware)
}

pub fn sprite_game(count: Int, size: Int) -> Layout {
  layout_of(
    [code("engine", 12288, pin(0, 0)), art("cave", 4000)]
      + List.filled_by(count, i => art("sprite{i}", size)),
    Cartridge { bank_size: 16384, bank_count: 4, fixed_count: 1 },
  )
}

// A game that's known to fit, with each bank `percent` full of small pieces and perhaps one large
// level. A few are aligned or pinned, and a few are code with links.
pub fn crowded_plan(edit rng: Rng, percent: Int) -> Layout {
  hardware = Cartridge { bank_size: 2048, bank_count: 3 + rng.below(3), fixed_count: rng.below(2) }
  var pieces = List<Piece>()
  for bank in 0..hardware.bank_count {
    (start, end) = (hardware.start(bank), hardware.start(bank) + 2048 * percent / 100)
    var address = start
    if bank == 1 or rng.chance(0.3) {
      size = (end - start) * (60 + rng.below(41)) / 100
      pieces.push(Piece { ..art("p{pieces.size}", size, at(bank, start)), kind: :level })
      address += size
    }

    while address < end {
      size = min(end - address, 8 + rng.below(50))
      spot = if rng.chance(0.01) { pin(bank, address) } else { at(bank, address) }
      alignment = if address % 8 == 0 and rng.chance(0.5) { 8 } else { 1 }
      seen = List
        .filled_by(pieces.size, id => id)
        .filter(
          id => not pieces[id].is_code()
            and pieces[id].place() is some(place)
            and hardware.sees(bank, place.bank)
        )
      pieces.push(
        if seen.size >= 2 and rng.chance(0.15) {
          targets = rng.sample(seen, 2)
          fetches = if rng.chance(0.2) { List.filled(1, (targets[1], 5)) } else { [] }
          code("p{pieces.size}", size, spot, reads: [targets[0]], fetches: fetches)
        } else {
          art("p{pieces.size}", size, spot, alignment)
        }
      )
      address += size
    }
  }

  layout_of(pieces, hardware)
}

// The plan's game, as it was packed when its levels were small, and with them grown since.
pub fn outgrown(plan: Layout, rounds: u16) -> Layout {
  levels = plan.ids_where(piece => piece.kind == :level)
  var layout = with_only_pins(plan)
  for id in levels { layout = resized(layout, id, 100) }
  layout = pack(layout, :fewest_switches, rounds: rounds)
  for id in levels { layout = resized(layout, id, plan.pieces[id].size) }
  layout
}

// Six banks that are nearly full, which the search only solves with luck. Most of the pieces have
// been put in other banks than the plan's.
pub fn tight_game(edit rng: Rng) -> Layout {
  var sizes = List<Int>()
  for _ in 0..6 {
    (first, second) = (200 + rng.below(200), 200 + rng.below(200))
    sizes.extend([first, second, 1024 - first - second - rng.below(40)])
  }

  rng.shuffle(edit sizes)
  var used = [0; 6]
  pieces = List.filled_by(sizes.size, id => {
    bank = used.find_where(bytes => bytes + sizes[id] <= 1024) else return art("p{id}", sizes[id])
    used[bank] += sizes[id]
    art("p{id}", sizes[id], at(bank, used[bank] - sizes[id]))
  })

  layout_of(pieces, Cartridge { bank_size: 1024, bank_count: 6, fixed_count: 0 })
}

// Each scene is a piece of code with two pieces of data. Together they fill most of the cartridge.
pub fn large_game(scenes: Int) -> Layout {
  var rng = random.new(scenes)
  pieces = List.filled_by(3 * scenes, id => {
    size = 100 + rng.below(1000)
    if id >= scenes { return art("p{id}", size, alignment: 16.pow(rng.below(3))) }
    calls = [1, 2, 5].map(step => ((id + step) % scenes, 3.pow(rng.below(6))))
    code("p{id}", size, reads: [scenes + id, 2 * scenes + id], calls: calls)
  })

  layout_of(pieces, Cartridge { bank_size: 8192, bank_count: scenes / 4, fixed_count: 1 })
}

// A good layout, made by hand. Each switchable bank has four pieces of code that call each other
// often, and their data. Calls between banks are rare.
pub fn planned_game(banks: Int) -> Layout {
  var rng = random.new(banks), pieces = List<Piece>()
  for bank in 1..=banks {
    first = pieces.size
    var address = 8192
    for slot in 0..12 {
      (id, size) = (first + slot, 560 + rng.below(120))
      if slot < 4 {
        neighbor = (first + (slot + 1) % 4, 20 + rng.below(200))
        stranger = ((id + 12 * (1 + rng.below(banks - 1))) % (12 * banks), 1 + rng.below(9))
        pieces.push(code("p{id}", size, at(bank, address), [id + 4, id + 8], [neighbor, stranger]))
      } else {
        pieces.push(art("p{id}", size, at(bank, address)))
      }

      address += size
    }
  }

  layout_of(pieces, Cartridge { bank_size: 8192, bank_count: banks + 1, fixed_count: 1 })
}

// Each switchable bank has a loader and the eleven pieces that it fetches. Four players fill the
// fixed bank, and fetch from all over.
pub fn planned_game_with_fetches(banks: Int) -> Layout {
  var rng = random.new(banks), pieces = List<Piece>()
  for bank in 1..=banks {
    var address = 8192
    for slot in 0..12 {
      (id, size) = (pieces.size, 580 + rng.below(90))
      if slot == 0 {
        stranger = ((id + 12 * (1 + rng.below(banks - 1))) % (12 * banks), 1 + rng.below(9))
        fetches = List.filled_by(11, i => (id + 1 + i, 1 + rng.below(60)))
        pieces.push(code("p{id}", size, at(bank, address), calls: [stranger], fetches: fetches))
      } else {
        pieces.push(art("p{id}", size, at(bank, address)))
      }

      address += size
    }
  }

  data = List.filled_by(pieces.size, id => id).filter(id => id % 12 != 0)
  for i in 0..4 {
    fetches = data.filter(_ => rng.chance(0.3)).map(id => (id, 1 + rng.below(5)))
    pieces.push(code("player{i}", 2000, at(0, 2000 * i), fetches: fetches))
  }

  layout_of(pieces, Cartridge { bank_size: 8192, bank_count: banks + 1, fixed_count: 1 })
}
