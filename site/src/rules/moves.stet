// Which pieces have moved between two layouts of the same game.
import ./cartridge { Place }
import ./layout { Layout }
import ./piece { Id }

pub data Move { key id: Id, from: Place?, to: Place }

pub fn moves_between(before: Layout, after: Layout) -> List<Move> {
  claim every move in result { is_move(before, after, move) }
  claim every id, piece in after.pieces {
    if piece.place() is some(to) and before.pieces.get(id) is some(was) and was.last_place() != to {
      result.has(Move { id, from: was.last_place(), to })
    }
  }

  after.pieces.filter_map((id, piece) => {
    (from, to) = (before.pieces[id].last_place(), try piece.place())
    if from == to { none } else { some(Move { id, from, to }) }
  })
}

spec fn is_move(before: Layout, after: Layout, move: Move) -> Bool {
  before.pieces.get(move.id) is some(was)
    and after.pieces.get(move.id) is some(now)
    and was.last_place() == move.from
    and now.place() == move.to
    and move.from != move.to
}
