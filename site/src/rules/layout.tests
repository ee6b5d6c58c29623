import ./generated { any_project }
import ./samples { art, at, code, layout_of, pin }

test "pieces may touch, but not share a byte" {
  expect layout_of([art("a", 100, at(1, 1024)), art("b", 924, at(1, 1124))]).is_complete()
  expect layout_of([art("a", 100, at(1, 1024)), art("b", 100, at(2, 1024))]).is_complete()
  expect layout_of([art("a", 101, at(1, 1024)), art("b", 9, at(1, 1124))]) fails :overlap(_, _)
}

test "a piece has to be aligned, and inside its bank" {
  expect layout_of([art("a", 25, at(0, 1000))]) fails :outside_bank(_, _)
  expect layout_of([art("a", 1, at(1, 0))]) fails :outside_bank(_, _)
  expect layout_of([art("a", 1, at(0, 8), alignment: 16)]) fails :misaligned(_)
}

test "code has its data in its own bank or a fixed one" {
  (here, there) = (each(0..3), each(0..3))
  pieces = [
    code("a", 10, at(here, min(here, 1) * 1024), reads: [1]),
    art("b", 10, at(there, min(there, 1) * 1024 + 10)),
  ]
  if there == 0 or there == here {
    expect layout_of(pieces).is_complete()
  } else {
    expect layout_of(pieces) fails :out_of_sight(_, _)
  }
}

test "only a pin keeps code on the cartridge while its data waits" {
  expect layout_of([code("a", 1, at(0, 0), reads: [1]), art("b", 1)]) fails :out_of_sight(_, _)
  expect layout_of([code("a", 1, pin(0, 0), reads: [1]), art("b", 1)]).waiting() == [1]
}

test "names differ, and links join the right kinds" {
  expect layout_of([art("a", 1), code("a", 1)]) fails :same_name(_)
  expect layout_of([code("a", 1, reads: [7])]) fails :link_to_nothing(_)
  expect layout_of([code("a", 1, reads: [0])]) fails :reads_code(_, _)
  expect layout_of([code("a", 1, calls: [(1, 5)]), art("b", 1)]) fails :calls_data(_, _)
  expect layout_of([Piece { ..art("a", 1), reads: [0] }]) fails :links_from_data(_)
}

test "fixed code fetches from any bank, and other code from its own or a fixed one" {
  (here, there) = (each(0..4), each(0..4))
  two_fixed = Cartridge { ..samples.small, fixed_count: 2 }
  pieces = [
    code("a", 10, at(here, min(here, 2) * 1024), fetches: [(1, 5)]),
    art("b", 10, at(there, min(there, 2) * 1024 + 10)),
  ]
  if (here, there) is (2, 3) | (3, 2) {
    expect layout_of(pieces, two_fixed) fails :out_of_reach(_, _)
  } else {
    expect layout_of(pieces, two_fixed).is_complete()
  }
}

test "code stays on the cartridge while what it fetches waits" {
  expect layout_of([code("a", 1, at(1, 1024), fetches: [(1, 5)]), art("b", 1)]).waiting() == [1]
}

test "a fetch goes from code to data that it doesn't already read or fetch" {
  song = art("song", 1)
  expect layout_of([code("a", 1, fetches: [(7, 5)])]) fails :link_to_nothing(_)
  expect layout_of([code("a", 1, fetches: [(0, 5)])]) fails :fetches_code(_, _)
  expect layout_of([code("a", 1, fetches: [(1, 5), (1, 9)]), song]) fails :fetches_twice(_, _)
  expect layout_of([code("a", 1, reads: [1], fetches: [(1, 5)]), song]) fails :reads_and_fetches(
    _, _,
  )
  expect layout_of([
    Piece { ..code("a", 1, fetches: [(1, 5)]), kind: :level },
    song,
  ]) fails :links_from_data(_)
}

test "a project that was saved before there were fetches still opens" {
  text = `{"cartridge":{"bank_size":1024,"bank_count":4,"fixed_count":1},"pieces":[`
    + `[0,{"name":"a","kind":"code","size":1,"alignment":1,"reads":[1],`
    + `"calls":[{"callee":0,"rate":5}],"spot":{"pinned":{"bank":0,"address":0}}}],`
    + `[1,{"name":"b","kind":"graphics","size":2,"alignment":1,"reads":[],`
    + `"calls":[],"spot":{"waiting":null}}]]}`
  expect Layout.from_stand_in(json.decode<Saved>(text))
    == layout_of([code("a", 1, pin(0, 0), reads: [1], calls: [(0, 5)]), art("b", 2)])
}

test "any project comes back from storage as it was" (seed: u32) {
  layout = any_project(seed)
  saved = json.decode<Saved>(json.encode(layout.stand_in()))
  expect Layout.from_stand_in(saved) == layout and saved.pieces.keys() == layout.pieces.keys()
}
