import random
import ./cartridge { max_banks }
import ./edits
import ./generated { any_project }
import ./samples { art, at, code, layout_of, pin, small, spots, was_at }
import ./switching { switches }

const roomy = Cartridge { ..small, bank_count: 8 }

test "the banks that are used close up in order, and their pieces keep their addresses" {
  before = layout_of(
    [art("tiles", 256, at(7, 0x600)), art("intro", 9, at(1, 0x400)), art("waltz", 9, at(5, 0x500))],
    roomy,
  )
  after = without_empty_banks(before)
  expect after.cartridge == small and spots(after) == [at(3, 0x600), at(1, 0x400), at(2, 0x500)]
  expect without_empty_banks(after) == after
}

test "a fixed bank stays even when it's empty" {
  hardware = Cartridge { bank_size: 1024, bank_count: 6, fixed_count: 2 }
  pieces = [code("main", 100, at(1, 0x400)), art("map", 500, at(4, 0x800))]
  after = without_empty_banks(layout_of(pieces, hardware))
  expect after.cartridge == Cartridge { ..hardware, bank_count: 3 }
  expect spots(after) == [at(1, 0x400), at(2, 0x800)]
}

test "one switchable bank stays even when it's empty" {
  after = without_empty_banks(layout_of([code("main", 100, at(0, 0))]))
  expect after.cartridge == Cartridge { ..small, bank_count: 2 } and spots(after) == [at(0, 0)]

  unfixed = Cartridge { ..small, fixed_count: 0 }
  expect without_empty_banks(Layout.empty(unfixed)).cartridge
    == Cartridge { ..unfixed, bank_count: 1 }
}

test "the last bank of the largest cartridge becomes its first" {
  largest = Cartridge { bank_size: 32768, bank_count: max_banks, fixed_count: 0 }
  after = without_empty_banks(layout_of([art("last", 32768, at(255, 0))], largest))
  expect after.cartridge == Cartridge { ..largest, bank_count: 1 } and spots(after) == [at(0, 0)]
}

test "only the empty banks above the highest pin are dropped" {
  pieces = [
    art("low", 9, at(2, 0x400)),
    art("held", 9, pin(4, 0x400)),
    art("beside", 9, at(4, 0x500)),
    art("high", 9, at(7, 0x400)),
  ]
  after = without_empty_banks(layout_of(pieces, roomy))
  expect after.cartridge.bank_count == 6
  expect spots(after) == [at(2, 0x400), pin(4, 0x400), at(4, 0x500), at(5, 0x400)]
}

test "a pin in a fixed bank keeps no empty bank, and one in the last bank keeps them all" {
  (spot, bank_count) = each((pin(0, 0), 2), (pin(7, 0x400), 8))
  after =
    without_empty_banks(layout_of([art("held", 9, spot), art("song", 9, at(7, 0x500))], roomy))
  expect after.cartridge.bank_count == bank_count
  expect spots(after) == [spot, at(bank_count - 1, 0x500)]
}

test "nothing is dropped while a piece waits" {
  pieces = [art("new", 9), art("lifted", 9, was_at(3, 0x400)), art("song", 9, at(2, 0x400))]
  expect without_empty_banks(layout_of(pieces)) fails StillWaiting { count: 2 }
}

// A slow model, which takes out one bank at a time, from the top down.
fn dropped_one_by_one(layout: Layout) -> Layout {
  var hardware = layout.cartridge, pieces = copy layout.pieces
  for bank in reverse hardware.fixed_count..layout.cartridge.bank_count {
    is_used = pieces.any((_, piece) => piece.place()?.bank == bank)
    shifts_a_pin = pieces.any((_, piece) => piece.spot is :pinned(place) and place.bank > bank)
    if is_used or shifts_a_pin or hardware.bank_count == hardware.fixed_count + 1 { continue }

    hardware = Cartridge { ..hardware, bank_count: hardware.bank_count - 1 }
    for id in layout.pieces.keys() {
      if pieces[id].place() is some(place) and place.bank > bank {
        pieces[id].spot = at(place.bank - 1, place.address)
      }
    }
  }

  Layout.of(hardware, pieces)
}

test "any project is closed up as the model does it, and switches as often" (seed: Int) {
  var rng = random.new(seed)
  for _ in 0..5 {
    var before = any_project(rng.below(1_000_000_000))
    while before.waiting().first() is some(id) { before = edits.without_piece(before, id) }

    after = without_empty_banks(before)
    expect after == dropped_one_by_one(before) and switches(after) == switches(before)
  }
}
