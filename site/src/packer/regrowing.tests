// Finding room for a piece that has grown, when many others are in its way.
import ./pack { pack }
import ./placing { Goal }
import ../rules/cartridge { Cartridge }
import ../rules/edits
import ../rules/layout { Layout }
import ../rules/piece { Piece }
import ../rules/samples { art, at, code, layout_of, pin }

fn resized(layout: Layout, id: Int, size: Int) -> Layout {
  edits.with_piece(layout, id, Piece { ..layout.pieces[id], size })
}

// The pieces that were placed, and are now somewhere else.
fn displaced(before: Layout, after: Layout) -> List<Int> {
  before.pieces.keys()
    .filter(id => not before.pieces[id].is_waiting() and after.pieces[id] != before.pieces[id])
}

fn sprite_game(count: Int, size: Int) -> Layout {
  layout_of(
    [code("engine", 12288, pin(0, 0)), art("cave", 4000)]
      + List.filled_by(count, i => art("sprite{i}", size)),
    Cartridge { bank_size: 16384, bank_count: 4, fixed_count: 1 },
  )
}

test "a grown level finds room among hundreds of sprites" {
  set_time_limit(240s)
  (count, size, free) = each((150, 128, 19_048), (400, 64, 12_648))
  grown = resized(pack(sprite_game(count, size), :fewest_switches), 1, 15_000)
  after = pack(grown, each(Goal.fewest_moves, Goal.fewest_switches), seed: 1)
  expect after.is_complete() and after.pieces[0].spot == pin(0, 0)
  expect after.cartridge.capacity() - after.pieces.values().sum(piece => piece.size) == free
}

test "a level that needs a whole bank moves just that bank's pieces" {
  set_time_limit(240s)
  count = each(32, 48)
  sprites = List.filled_by(3 * count, i => art("s{i}", 64, at(i / count, i % count * 64)))
  before = layout_of(sprites + [art("cave", 8192)], Cartridge {
    bank_size: 8192,
    bank_count: 3,
    fixed_count: 0,
  })

  after = pack(before, :fewest_moves)
  expect after.is_complete()
  bank = after.pieces[3 * count].place()?.bank
  expect displaced(before, after) == before.ids_where(piece => piece.place()?.bank == bank)
}
