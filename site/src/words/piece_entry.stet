// A piece as it stands in its form, where any field may be half typed.
import ../rules/piece { Call, Fetch, Id, Kind, Piece, Spot }
import ./entries { Mistake }
import ./link_field { LinkField }
import ./numbers { place_text }

// A call or a fetch.
pub data LinkEntry { key target: Id, rate: Text = "60" }

// What's typed into each link's field and hasn't been chosen, without the spaces around it.
pub data Unchosen { reads: Text = "", calls: Text = "", fetches: Text = "" }

pub data PieceEntry {
  name: Text = "",
  kind: Kind = :code,
  size: Text = "",
  alignment: Text = "1",
  pin: Text = "",
  reads: List<Id> = [],
  calls: List<LinkEntry> = [],
  fetches: List<LinkEntry> = [],
  unchosen: Unchosen = Unchosen {},
}

pub fn PieceEntry.of(piece: Piece) -> PieceEntry {
  PieceEntry {
    name: piece.name,
    kind: piece.kind,
    size: "{piece.size}",
    alignment: "{piece.alignment}",
    pin: if piece.spot is :pinned(place) { place_text(place) } else { "" },
    reads: piece.reads,
    calls: piece.calls.map(call => LinkEntry { target: call.callee, rate: "{call.rate}" }),
    fetches: piece.fetches.map(fetch => LinkEntry { target: fetch.target, rate: "{fetch.rate}" }),
  }
}

// Keeps the rates of the links that were already there.
pub fn with_targets(links: [LinkEntry], targets: [Id]) -> List<LinkEntry> {
  targets.map(target => links.first_where(link => link.target == target) else LinkEntry { target })
}

// `spot` is where the piece is now. The form hides the links of anything but code, so they're
// dropped.
pub fn PieceEntry.to_piece(self, spot: Spot) -> Piece fails Mistake {
  claim if succeeds and @kind == :code { @unchosen == Unchosen {} }

  if @kind == :code and @unchosen != Unchosen {} { fail Mistake { message: @unchosen.complaint() } }
  var piece = Piece {
    name: entries.name(@name),
    kind: @kind,
    size: entries.size(@size),
    alignment: entries.alignment(@alignment),
    spot: if @pin.is_blank() { unpinned(spot) } else { :pinned(entries.place(@pin)) },
  }

  if piece.is_code() {
    piece.reads = @reads
    piece.calls = @calls.map(it => Call { callee: it.target, rate: entries.rate(it.rate, :call) })
    piece.fetches =
      @fetches.map(it => Fetch { target: it.target, rate: entries.rate(it.rate, :fetch) })
  }

  piece
}

fn Unchosen.text_in(self, field: LinkField) -> Str {
  match field {
    :reads => @reads
    :calls => @calls
    :fetches => @fetches
  }
}

fn Unchosen.complaint(self) -> Text {
  sentences = LinkField.all
    .filter(field => not @text_in(field).is_empty())
    .map(field => "{field.label} still has “{@text_in(field)}” typed in.")
  "{sentences.join(" ")} Choose a piece, or clear it."
}

fn unpinned(spot: Spot) -> Spot {
  if spot is :pinned(place) { :packed(place) } else { spot }
}
