// Short ways to write the pieces and layouts that tests need.
import ./cartridge { Cartridge, Place }
import ./layout { Layout }
import ./piece { Call, Fetch, Id, Piece, Spot }

// Bank 0 is fixed at 0 to 1023, and banks 1 to 3 take turns at 1024 to 2047.
pub const small = Cartridge { bank_size: 1024, bank_count: 4, fixed_count: 1 }

pub fn at(bank: Int, address: Int) -> Spot { :packed(Place { bank, address }) }
pub fn pin(bank: Int, address: Int) -> Spot { :pinned(Place { bank, address }) }
pub fn was_at(bank: Int, address: Int) -> Spot { :waiting(Place { bank, address }) }

pub fn art(name: Str, size: Int, spot: Spot = :waiting(none), alignment: Int = 1) -> Piece {
  Piece { name, kind: :graphics, size, alignment, spot }
}

pub fn code(
  name: Str,
  size: Int,
  spot: Spot = :waiting(none),
  reads: List<Id> = [],
  calls: List<(Id, Int)> = [],
  fetches: List<(Id, Int)> = [],
) -> Piece {
  Piece {
    name,
    kind: :code,
    size,
    spot,
    reads,
    calls: calls.map(((callee, rate)) => Call { callee, rate }),
    fetches: fetches.map(((target, rate)) => Fetch { target, rate }),
  }
}

// Each piece's id is its position.
pub fn layout_of(pieces: [Piece], cartridge: Cartridge = small) -> Layout {
  Layout.of(cartridge, Map.of_pairs(List.filled_by(pieces.size, id => (id, pieces[id]))))
}

// player is in the fixed bank, and mixer shares a switchable one with the waltz that it fetches.
pub fn jukebox() -> Layout {
  layout_of([
    code("player", 400, at(0, 0), calls: [(1, 5)], fetches: [(2, 5), (3, 60), (4, 10)]),
    code("mixer", 200, at(2, 0x400), fetches: [(3, 7)]),
    art("intro", 800, at(1, 0x400)),
    art("waltz", 600, at(2, 0x500)),
    art("drums", 300, at(0, 0x200)),
  ])
}

pub fn spots(layout: Layout) -> List<Spot> { layout.pieces.map((_, piece) => piece.spot) }
