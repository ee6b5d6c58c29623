import ./piece { Spot }
import ./samples { art, at, code, jukebox, layout_of, pin, small, spots, was_at }

fn stage() -> Layout {
  layout_of([
    code("logic", 100, at(1, 1024), reads: [1], calls: [(3, 60)]),
    art("map", 200, at(1, 1124)),
    art("song", 300, at(1, 1400)),
    code("boot", 50, pin(0, 100)),
  ])
}

test "a piece that grows into free space stays where it is" {
  grown = with_piece(stage(), 1, art("map", 276, at(1, 1124)))
  expect spots(grown) == spots(stage())
}

test "a piece that grows into its neighbor waits, along with the code that reads it" {
  grown = with_piece(stage(), 1, art("map", 277, at(1, 1124)))
  expect spots(grown) == [was_at(1, 1024), was_at(1, 1124), at(1, 1400), pin(0, 100)]
}

test "a pin lifts whatever is under it" {
  pinned = with_piece(stage(), 1, art("map", 200, pin(1, 1300)))
  expect spots(pinned) == [at(1, 1024), pin(1, 1300), was_at(1, 1400), pin(0, 100)]
}

test "pinning code or its data in another bank lifts the other of the two" {
  expect with_piece(stage(), 0, code("logic", 100, pin(2, 1024), reads: [1])).waiting() == [1]
  expect with_piece(stage(), 1, art("map", 200, pin(2, 1024))).waiting() == [0]
  expect with_piece(stage(), 1, art("map", 200, pin(0, 500))).is_complete()
}

test "an edit that would disturb a pin is refused" {
  expect with_piece(stage(), 1, art("map", 101, pin(0, 0))) fails :overlap(_, _)
  expect with_piece(stage(), 3, code("boot", 925, pin(0, 100))) fails :outside_bank(_, _)

  held = with_piece(stage(), 1, art("map", 200, pin(3, 1024)))
  expect with_piece(held, 0, code("logic", 9, pin(2, 1024), reads: [1])) fails :out_of_sight(_, _)
  expect with_cartridge(held, Cartridge { ..small, bank_count: 3 }) fails :outside_bank(_, _)
  expect with_cartridge(held, Cartridge { ..small, bank_size: 2048 }) fails :outside_bank(_, _)
}

test "a new cartridge lifts the pieces whose addresses have gone" {
  expect with_cartridge(stage(), Cartridge { ..small, bank_count: 8 }).is_complete()
  expect with_cartridge(stage(), Cartridge { ..small, bank_size: 2048 }).waiting() == [0, 1, 2]
}

test "removing a piece removes the links to it" {
  rest = without_piece(without_piece(stage(), 1), 3)
  expect rest.pieces.values() == [code("logic", 100, at(1, 1024)), art("song", 300, at(1, 1400))]
}

test "a rearrangement can't move a pin" {
  places = Map.of_pairs([(2, Place { bank: 0, address: 500 }), (3, Place { bank: 0, address: 0 })])
  expect spots(rearranged(stage(), places))
    == [was_at(1, 1024), was_at(1, 1124), at(0, 500), pin(0, 100)]
}

fn moved(layout: Layout, id: Id, spot: Spot) -> Layout {
  with_piece(layout, id, Piece { ..layout.pieces[id], spot })
}

test "a fetch that isn't allowed lifts its code, or else its data, and two pins are refused" {
  expect moved(jukebox(), 3, pin(3, 0x400)).waiting() == [1]
  expect moved(jukebox(), 1, at(3, 0x400)).waiting() == [1]
  expect moved(jukebox(), 1, pin(3, 0x400)).waiting() == [3]
  expect moved(moved(jukebox(), 1, pin(2, 0x400)), 3, pin(3, 0x400)) fails :out_of_reach(_, _)
}

test "code doesn't wait just because what it fetches does" {
  expect with_piece(jukebox(), 3, art("waltz", 1025, at(2, 0x500))).waiting() == [3]

  // The pin lifts waltz, so player is left with no fetch that's forbidden.
  apart = [
    code("player", 9, at(1, 1024), fetches: [(2, 5)]),
    code("mixer", 9, pin(2, 1024), fetches: [(2, 5)]),
    art("waltz", 9, at(3, 1024)),
  ]
  expect salvage(small, Map.of_pairs(List.filled_by(3, id => (id, apart[id])))).waiting() == [2]
}

// The last fixed bank keeps its addresses when it becomes switchable, and the banks above it don't.
test "code whose bank stops being fixed stays, since the data that it switched in has to wait" {
  pieces = [code("player", 9, at(0, 0), fetches: [(1, 5)]), art("song", 9, at(1, 1024))]
  expect with_cartridge(layout_of(pieces), Cartridge { ..small, fixed_count: 0 }).waiting() == [1]
}

test "removing a piece removes the fetches of it" {
  rest = without_piece(jukebox(), 3)
  expect rest.pieces[0].fetches.map(fetch => fetch.target) == [2, 4]
  expect rest.pieces[1].fetches.is_empty() and rest.is_complete()
}
