// Says what came of a packing, or of dropping the empty banks.
import ../rules/cartridge { Place }
import ../rules/layout { Layout }
import ../rules/piece { Id }
import ../rules/switching { switches }
import ./dropped_banks { describe_drop }
import ./numbers { counted }

pub type Change = packing | dropping_banks

pub data Report { change: Change, before: Layout, after: Layout }

pub data Move { key id: Id, from: Place?, to: Place }

pub fn Report.moves(self) -> List<Move> {
  claim every move in result { is_move(self, move) }
  claim every id, piece in @after.pieces {
    if piece.place() is some(to)
        and @before.pieces.get(id) is some(was)
        and was.last_place() != to {
      result.has(Move { id, from: was.last_place(), to })
    }
  }

  @after.pieces.filter_map((id, piece) => {
    (from, to) = (@before.pieces[id].last_place(), try piece.place())
    if from == to { none } else { some(Move { id, from, to }) }
  })
}

spec fn is_move(report: Report, move: Move) -> Bool {
  report.before.pieces.get(move.id) is some(was)
    and report.after.pieces.get(move.id) is some(now)
    and was.last_place() == move.from
    and now.place() == move.to
    and move.from != move.to
}

pub fn Report.summary(self) -> Text {
  moved = "{counted(@moves().size, "piece", "pieces")} moved."
  match @change {
    :packing => describe_packing(@before, @after, moved)
    :dropping_banks => "{describe_drop(@before, @after)} {moved}"
  }
}

fn describe_packing(before: Layout, after: Layout, moved: Str) -> Text {
  waiting = after.waiting().size
  if waiting > 0 {
    return "No room was found for {counted(waiting, "piece", "pieces")}. {moved}"
  }

  if after == before { return "No better packing was found, so nothing moved." }

  // The links of pieces that were waiting weren't counted, so there's nothing to compare with.
  now = switches(after).with_commas()
  if not before.is_complete() {
    return "Everything fits, with {now} switches a second. {moved}"
  }

  "Switches fell from {switches(before).with_commas()} to {now} a second. {moved}"
}
