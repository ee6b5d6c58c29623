import ./piece { Piece }
import ./samples { art, at, layout_of }

test "a piece snaps to a neighbor or an end of the bank, or else to a round address" {
  layout = layout_of([art("held", 100, at(0, 0), alignment: 4), art("other", 101, at(1, 1525))])
  addresses = [-50, 200, 390, 610, 5000].map(offset => snap(layout, 0, 1, offset)?.address else 0)
  expect addresses == [1024, 1216, 1424, 1628, 1948]
}

test "a snapped piece is aligned and inside its bank" (size: u8, power: u8, offset: i16) {
  held = art("held", 1 + 4 * Int(size), alignment: 1 << (power % 11))
  place = snap(layout_of([held]), 0, 2, offset) else panic("it fits")
  expect Piece { ..held, spot: :pinned(place) }.sits_in(samples.small)
}
