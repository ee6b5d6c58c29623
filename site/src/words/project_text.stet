// A whole project as text, to keep beside the game's source or to write from a script.
//
//     cartridge 8 x 8K fixed 1
//     code player 900 at 1:$2000   # A piece may be `at` a place, `pinned` there, or neither.
//       reads sprites
//       calls physics 60
//       fetches waltz 60
//     graphics sprites 2K align 256 pinned 1:$3000
import ../rules/cartridge { Cartridge }
import ../rules/edits
import ../rules/layout { Layout }
import ../rules/piece { Call, Fetch, Id, Kind, Piece, Pieces }
import ./entries { Mistake }
import ./faults
import ./numbers { place_text }

pub fn write(layout: Layout) -> Text {
  hardware = layout.cartridge
  var text = "cartridge {hardware.bank_count} x {hardware.bank_size / 1024}K fixed {hardware.fixed_count}\n\n"
  for _, piece in layout.pieces {
    text.add("{piece_line(piece)}\n")
    names = piece.reads.map(id => layout.pieces[id].name)
    if not names.is_empty() { text.add("  reads {names.join(" ")}\n") }
    for call in piece.calls {
      text.add("  calls {layout.pieces[call.callee].name} {call.rate}\n")
    }

    for fetch in piece.fetches {
      text.add("  fetches {layout.pieces[fetch.target].name} {fetch.rate}\n")
    }
  }

  text
}

fn piece_line(piece: Piece) -> Text {
  alignment = if piece.alignment > 1 { " align {piece.alignment}" } else { "" }
  spot = match piece.spot {
    :waiting(none) => ""
    :waiting(some(place)) => " was {place_text(place)}"
    :packed(place) => " at {place_text(place)}"
    :pinned(place) => " pinned {place_text(place)}"
  }

  "{piece.kind.name} {piece.name} {piece.size}{alignment}{spot}"
}

// `line` counts from 1, and is none if no one line is to blame.
pub data Unreadable { line: Size? = none, message: Text }

// A piece that no longer fits at its place, because someone has changed a size, is left waiting.
pub fn read(text: Str) -> Layout fails Unreadable {
  lines = text.lines().map(line => line.cut('#').0.words().list())
  var reader = Reader { ids: ids_by_name(lines) }
  for index, words in lines {
    reader.read_line(words) catch e { fail Unreadable { line: index + 1, message: e.message } }
  }

  cartridge = reader.cartridge
    else fail Unreadable { message: "There has to be a line such as “cartridge 8 x 8K fixed 1”." }
  edits.salvage(cartridge, reader.pieces) catch fault {
    fail Unreadable { message: faults.explain(fault) }
  }
}

// The names are gathered first, since a link may name a piece that comes later.
fn ids_by_name(lines: [List<Str>]) -> Map<Text, Id> {
  var ids = Map<Text, Id>()
  for words in lines {
    [kind, name, ..] = words else continue
    if Kind.from_name(kind) is not none and not ids.has(name) { ids[name] = ids.size }
  }

  ids
}

data Reader { ids: Map<Text, Id>, cartridge: Cartridge? = none, pieces: Pieces = Map() }

fn Reader.read_line(edit self, words: [Str]) fails Mistake {
  match words {
    [] => {}
    ["cartridge", count, "x", size, "fixed", fixed] if @cartridge is none =>
      @cartridge = entries.hardware(count, size, fixed)
    ["cartridge", ..] => fail Mistake {
      message: "Write one line such as “cartridge 8 x 8K fixed 1”.",
    }
    ["reads", ..] => for name in words[1..] {
      (code, target) = (@latest_code(), @id_of(name))
      @pieces[code].reads.push_unique(target)
    }
    ["calls", name, rate] =>
      @add_call(Call { callee: @id_of(name), rate: entries.rate(rate, :call) })
    ["calls", ..] => fail Mistake {
      message: "Write a call with its rate, as in “calls physics 60”.",
    }
    ["fetches", name, rate] =>
      @add_fetch(Fetch { target: @id_of(name), rate: entries.rate(rate, :fetch) })
    ["fetches", ..] => fail Mistake {
      message: "Write a fetch with its rate, as in “fetches waltz 60”.",
    }
    else => @add_piece(read_piece(words))
  }
}

fn Reader.add_piece(edit self, piece: Piece) fails Mistake {
  id = @id_of(piece.name)
  if @pieces.has(id) { fail Mistake { message: faults.explain(:same_name(piece)) } }
  @pieces[id] = piece
}

fn Reader.add_call(edit self, call: Call) fails Mistake {
  code = @latest_code()
  if @pieces[code].calls.any(other => other.callee == call.callee) {
    fail Mistake { message: "That call is already listed." }
  }

  @pieces[code].calls.push(call)
}

fn Reader.add_fetch(edit self, fetch: Fetch) fails Mistake {
  code = @latest_code()
  if @pieces[code].has_fetch_of(fetch.target) {
    fail Mistake { message: "That fetch is already listed." }
  }

  @pieces[code].fetches.push(fetch)
}

fn Reader.id_of(self, name: Str) -> Id fails Mistake {
  @ids.get(name) else fail Mistake { message: "There's no piece named {name}." }
}

fn Reader.latest_code(self) -> Id fails Mistake {
  id = @pieces.size - 1
  if @pieces.get(id) is some(piece) and piece.is_code() { return id }
  fail Mistake { message: "Reads, calls and fetches go under a piece of code." }
}

fn read_piece(words: [Str]) -> Piece fails Mistake {
  kind = Kind.from_name(words[0]) else fail Mistake {
    message: "“{words[0]}” isn't code, graphics, music, level, data, reads, calls or fetches.",
  }

  [_, name, size, ..] = words else fail Mistake { message: "A piece needs a name and a size." }
  var piece = Piece { kind, name: entries.name(name), size: entries.size(size) }
  for option in words[3..].chunks(2) {
    is_unplaced = piece.last_place() is none
    match option {
      ["align", value] => piece.alignment = entries.alignment(value)
      ["at", value] if is_unplaced => piece.spot = :packed(entries.place(value))
      ["pinned", value] if is_unplaced => piece.spot = :pinned(entries.place(value))
      ["was", value] if is_unplaced => piece.spot = :waiting(entries.place(value))
      else => fail Mistake {
        message: "After its size, a piece can have “align 256”, and one of “at 1:$2000” or “pinned 1:$2000”.",
      }
    }
  }

  piece
}
