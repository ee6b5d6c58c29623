// A piece as it stands in its form, where any field may be half typed.
import ../rules/piece { Call, Id, Kind, Piece, Spot }
import ./entries { Mistake }
import ./numbers { place_text }

pub data CallEntry { key callee: Id, rate: Text = "60" }

pub data PieceEntry {
  name: Text = "",
  kind: Kind = :code,
  size: Text = "",
  alignment: Text = "1",
  pin: Text = "",
  reads: List<Id> = [],
  calls: List<CallEntry> = [],
}

pub fn PieceEntry.of(piece: Piece) -> PieceEntry {
  PieceEntry {
    name: piece.name,
    kind: piece.kind,
    size: "{piece.size}",
    alignment: "{piece.alignment}",
    pin: if piece.spot is :pinned(place) { place_text(place) } else { "" },
    reads: piece.reads,
    calls: piece.calls.map(call => CallEntry { callee: call.callee, rate: "{call.rate}" }),
  }
}

// Keeps the rates of the calls that were already there.
pub fn PieceEntry.set_callees(edit self, callees: [Id]) {
  @calls = callees.map(callee => @calls.first_where(call => call.callee == callee)
    else CallEntry { callee })
}

// `spot` is where the piece is now. The form hides the links of anything but code, so they're
// dropped.
pub fn PieceEntry.to_piece(self, spot: Spot) -> Piece fails Mistake {
  var piece = Piece {
    name: entries.name(@name),
    kind: @kind,
    size: entries.size(@size),
    alignment: entries.alignment(@alignment),
    spot: if @pin.is_blank() { unpinned(spot) } else { :pinned(entries.place(@pin)) },
  }

  if piece.is_code() {
    piece.reads = @reads
    piece.calls = @calls.map(call => Call { callee: call.callee, rate: entries.rate(call.rate, :call) })
  }

  piece
}

fn unpinned(spot: Spot) -> Spot {
  if spot is :pinned(place) { :packed(place) } else { spot }
}
