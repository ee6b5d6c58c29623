// Says what came of a packing, or of dropping the empty banks.
import ../rules/layout { Layout }
import ../rules/moves { Move, moves_between }
import ../rules/switching { switches }
import ./dropped_banks { describe_drop }
import ./numbers { counted }

pub type Change = packing | dropping_banks

pub data Report { change: Change, before: Layout, after: Layout }

pub fn Report.moves(self) -> List<Move> { moves_between(@before, @after) }

pub fn Report.summary(self) -> Text {
  moved = "{counted(@moves().size, "piece", "pieces")} moved."
  match @change {
    :packing => describe_packing(@before, @after, moved)
    :dropping_banks => "{describe_drop(@before, @after)} {moved}"
  }
}

fn describe_packing(before: Layout, after: Layout, moved: Str) -> Text {
  waiting = after.waiting().size
  if waiting > 0 {
    return "No room was found for {counted(waiting, "piece", "pieces")}. {moved}"
  }

  if after == before { return "No better packing was found, so nothing moved." }

  // The links of pieces that were waiting weren't counted, so there's nothing to compare with.
  now = switches(after).with_commas()
  if not before.is_complete() {
    return "Everything fits, with {now} switches a second. {moved}"
  }

  "Switches fell from {switches(before).with_commas()} to {now} a second. {moved}"
}
