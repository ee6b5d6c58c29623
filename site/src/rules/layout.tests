import ./generated { any_project }
import ./samples { art, at, code, layout_of, pin }

test "pieces may touch, but not share a byte" {
  expect layout_of([art("a", 100, at(1, 1024)), art("b", 924, at(1, 1124))]).is_complete()
  expect layout_of([art("a", 100, at(1, 1024)), art("b", 100, at(2, 1024))]).is_complete()
  expect layout_of([art("a", 101, at(1, 1024)), art("b", 9, at(1, 1124))]) fails :overlap(_, _)
}

test "a piece has to be aligned, and inside its bank" {
  expect layout_of([art("a", 25, at(0, 1000))]) fails :outside_bank(_, _)
  expect layout_of([art("a", 1, at(1, 0))]) fails :outside_bank(_, _)
  expect layout_of([art("a", 1, at(0, 8), alignment: 16)]) fails :misaligned(_)
}

test "code has its data in its own bank or a fixed one" {
  (here, there) = (each(0..3), each(0..3))
  pieces = [
    code("a", 10, at(here, min(here, 1) * 1024), reads: [1]),
    art("b", 10, at(there, min(there, 1) * 1024 + 10)),
  ]
  if there == 0 or there == here {
    expect layout_of(pieces).is_complete()
  } else {
    expect layout_of(pieces) fails :out_of_sight(_, _)
  }
}

test "only a pin keeps code on the cartridge while its data waits" {
  expect layout_of([code("a", 1, at(0, 0), reads: [1]), art("b", 1)]) fails :out_of_sight(_, _)
  expect layout_of([code("a", 1, pin(0, 0), reads: [1]), art("b", 1)]).waiting() == [1]
}

test "names differ, and links join the right kinds" {
  expect layout_of([art("a", 1), code("a", 1)]) fails :same_name(_)
  expect layout_of([code("a", 1, reads: [7])]) fails :link_to_nothing(_)
  expect layout_of([code("a", 1, reads: [0])]) fails :reads_code(_, _)
  expect layout_of([code("a", 1, calls: [(1, 5)]), art("b", 1)]) fails :calls_data(_, _)
  expect layout_of([Piece { ..art("a", 1), reads: [0] }]) fails :links_from_data(_)
}

test "any project comes back from storage as it was" (seed: u32) {
  layout = any_project(seed)
  saved = json.decode<Saved>(json.encode(layout.stand_in()))
  expect Layout.from_stand_in(saved) == layout and saved.pieces.keys() == layout.pieces.keys()
}
