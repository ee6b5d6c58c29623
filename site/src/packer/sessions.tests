// Packing between edits of every kind, on generated projects (rules 4 and 5).
import random
import ../rules/cartridge { Cartridge }
import ../rules/edits
import ../rules/generated { any_cartridge, any_edit }
import ../rules/layout { Layout }
import ../rules/piece { Piece }
import ../rules/samples { pin }
import ../rules/switching { switches }
import ../words/report { Move, Report }
import ./games { small_game }
import ./judging { missed_saving }
import ./pack { pack }
import ./request { Goal }

type Slot = Int where 0 <= it < 7
type Bytes = Int where 1 <= it <= 1100
type Few = Int where 0 <= it <= 2

type Step =
  | resize(Slot, Bytes)
  | align(Slot, Few)
  | pin_at(Slot, bank: Few, Bytes)
  | link(Slot, Few)
  | fix_banks(Few)
  | repack(Goal)

// Returns the piece that a step asks for.
fn edited(layout: Layout, step: Step) -> (Int, Piece)? {
  match step {
    :resize(id, size) => (id, Piece { ..layout.pieces[id], size })
    :align(id, power) => (id, Piece { ..layout.pieces[id], alignment: 16.pow(power) })
    :pin_at(id, bank, offset) => (
      id,
      Piece { ..layout.pieces[id], spot: pin(bank, layout.cartridge.start(bank) + offset - 1) },
    )
    :link(id, target) => (id, Piece { ..layout.pieces[id], reads: [4 + target] })
    else => none
  }
}

test "through any session, pins stay, and packing only ever helps" (seed: u8, steps: List<Step>) {
  var layout = pack(small_game(seed, has_fetches: false), :fewest_switches, rounds: 40)
  for step in steps {
    before = copy layout
    change = edited(before, step)
    if change is some((id, piece)) {
      layout = edits.with_piece(before, id, piece) catch fault {
        // Only a pin is a reason to refuse a new size or alignment.
        expect piece.is_pinned() or fault is :links_from_data(_)
        continue
      }
    } else if step is :fix_banks(fixed_count) {
      layout = edits.with_cartridge(before, Cartridge { ..before.cartridge, fixed_count }) catch _ {
        expect before.pieces.any((_, piece) => piece.is_pinned())
        continue
      }
    } else if step is :repack(goal) {
      layout = pack(before, goal, rounds: 40)
      expect layout.waiting().all(id => before.waiting().has(id))
      expect not before.is_complete() or switches(layout) <= switches(before)
    }

    for id, piece in before.pieces {
      expect not piece.is_pinned() or change?.0 == id or layout.pieces[id].spot == piece.spot
    }
  }
}

// The other end of one of its fetches is in a switchable bank.
fn is_tied_by_a_fetch(layout: Layout, id: Int) -> Bool {
  layout.pieces.any((other_id, other) => {
    place = other.place() else return false
    not layout.cartridge.is_fixed(place.bank)
      and (other.has_fetch_of(id) or layout.pieces[id].has_fetch_of(other_id))
  })
}

fn expect_sound_packing(before: Layout, after: Layout) {
  for id, piece in before.pieces {
    expect not piece.is_pinned() or after.pieces[id].spot == piece.spot
    expect piece.is_waiting() or not after.pieces[id].is_waiting()
  }

  // The search may miss a tight fit, but not an empty bank for a piece that can go anywhere.
  hardware = after.cartridge
  banks_in_use = Set.of(after.pieces.filter_map((_, piece) => piece.place()?.bank))
  for id, piece in after.pieces {
    goes_anywhere = piece.reads.is_empty()
      and after.readers_of(id).is_empty()
      and not is_tied_by_a_fetch(after, id)
      and max(piece.size, piece.alignment) <= hardware.bank_size
    if goes_anywhere and piece.is_waiting() { expect banks_in_use.size == hardware.bank_count }
  }
}

fn expect_true_report(before: Layout, after: Layout) {
  var moves = List<Move>(), left_over = 0
  for id, piece in before.pieces {
    match (piece.spot, after.pieces[id].spot) {
      (_, :waiting(_)) => left_over += 1
      (:waiting(from), :packed(to)) if from != to => moves.push(Move { id, from, to })
      (:packed(from), :packed(to)) if from != to => moves.push(Move { id, from, to })
      else => {}
    }
  }

  given = Report { change: :packing, before, after }
  expect given.moves() == moves
  expect given.summary().starts_with("No room was found for {left_over} piece") == (left_over > 0)
}

test "any project, however it came about, is packed and reported on" (seed: u32) {
  set_time_limit(120s)
  var rng = random.new(seed)
  var layout = Layout.empty(any_cartridge(edit rng))
  for tries in 0..6 {
    for _ in 0..rng.below(12) {
      layout = any_edit(edit rng, layout) catch _ { continue }
    }

    goal: Goal = if rng.chance(0.5) { :fewest_switches } else { :fewest_moves }
    packed = pack(layout, goal, seed: tries, rounds: 40)
    expect_sound_packing(layout, packed)
    expect_true_report(layout, packed)
    expect goal == :fewest_moves or missed_saving(packed) is none
    layout = packed
  }
}
