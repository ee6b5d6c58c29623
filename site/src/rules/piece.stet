// One piece of the game, and where it is.
import json { Json }
import ./cartridge { Cartridge, Place, address_space }

pub const max_rate = 1_000_000
pub const alignments: List<Alignment> = List.filled_by(16, power => 1 << power)

pub type Id = Int
pub type ByteCount = Int where 1 <= it <= address_space
pub type Alignment = Int where 1 <= it <= 32768 and (it & (it - 1)) == 0

// Calls or fetches in a second of play.
pub type Rate = Int where 1 <= it <= max_rate

// A name goes into source files as it is, so it has to be a label that any assembler takes.
pub type Name = Text where is_label(it)

pub fn is_label(text: Str) -> Bool {
  text.size > 0
    and not text[0].is_digit()
    and text.bytes.all(c => c is 'a'..='z' | 'A'..='Z' | '0'..='9' | '_')
}

pub table Kind | label: Str {
  code         | "Code"
  graphics     | "Graphics"
  music        | "Music"
  level        | "Level"
  data         | "Data"
}

// A piece that's waiting is off the cartridge. It remembers where it last was, so that a repack can
// put it back there.
pub type Spot = waiting(last: Place?) | packed(Place) | pinned(Place)

pub data Call { callee: Id, rate: Rate }

// Unlike a read, a fetch may switch its target's bank in.
pub data Fetch { target: Id, rate: Rate }

pub type TripKind = call | fetch

// A call or a fetch, for the code that treats them alike. They're saved in separate lists.
pub data Trip { kind: TripKind, to: Id, rate: Rate }

pub data Piece {
  name: Name,
  kind: Kind,
  size: ByteCount,
  alignment: Alignment = 1,
  reads: List<Id> = [],
  calls: List<Call> = [],
  fetches: List<Fetch> = [],
  spot: Spot = :waiting(none),
}

pub Piece is Json

pub type Pieces = Map<Id, Piece>

pub fn Piece.is_code(self) -> Bool { @kind == :code }
pub fn Piece.is_pinned(self) -> Bool { @spot is :pinned(_) }
pub fn Piece.is_waiting(self) -> Bool { @spot is :waiting(_) }

// Its calls, and then its fetches.
pub fn Piece.trips(self) -> List<Trip> {
  @calls.map(call => Trip { kind: :call, to: call.callee, rate: call.rate })
    + @fetches.map(fetch => Trip { kind: :fetch, to: fetch.target, rate: fetch.rate })
}

pub fn Piece.has_fetch_of(self, id: Id) -> Bool { @fetches.any(fetch => fetch.target == id) }

pub fn Piece.has_trip_to(self, id: Id) -> Bool {
  @calls.any(call => call.callee == id) or @has_fetch_of(id)
}

pub fn Piece.place(self) -> Place? {
  match @spot {
    :waiting(_) => none
    :packed(place) | :pinned(place) => place
  }
}

// Where it is, or else where it was before it had to wait.
pub fn Piece.last_place(self) -> Place? {
  match @spot {
    :waiting(last) => last
    :packed(place) | :pinned(place) => place
  }
}

// The same piece, taken off the cartridge unless a pin holds it.
pub fn Piece.lifted(self) -> Piece {
  if @spot is :packed(place) { Piece { ..self, spot: :waiting(place) } } else { self }
}

pub fn Piece.sits_in(self, cartridge: Cartridge) -> Bool {
  place = @place() else return false
  cartridge.holds(place, @size) and place.address % @alignment == 0
}

pub fn Piece.overlaps(self, other: Piece) -> Bool {
  mine = @place() else return false
  theirs = other.place() else return false
  mine.bank == theirs.bank
    and mine.address < theirs.address + other.size
    and theirs.address < mine.address + @size
}
