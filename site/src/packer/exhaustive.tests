// The best packings that there are, found by trying everything. It's only fit for a few pieces, and
// it uses nothing of the packer's or of the rules'.
import ../rules/cartridge { Cartridge }
import ../rules/layout { Layout }
import ../rules/piece { Piece }

// `displaced` counts the pieces that were placed and have moved. `moves` counts those, and also the
// waiting ones that aren't back at their last place.
pub data Cost { switches: Int, displaced: Int, moves: Int }

// The least cost of each way to share out all the pieces among the banks. Each piece's id has to be
// its position.
pub fn possible_costs(layout: Layout) -> List<Cost> {
  (pieces, hardware) = (layout.pieces.values(), layout.cartridge)
  var known = Map<(Int, List<Int>), (Int, Int)?>()
  List.filled_by(hardware.bank_count.pow(pieces.size), way => way).filter_map(way => {
    banks =
      List.filled_by(pieces.size, id => way / hardware.bank_count.pow(id) % hardware.bank_count)
    var cost = Cost {
      switches: try switches_with(pieces, banks, hardware.fixed_count),
      displaced: 0,
      moves: 0,
    }

    for bank in 0..hardware.bank_count {
      ids = layout.pieces.keys().filter(id => banks[id] == bank)
      if not known.has((bank, ids)) {
        known[(bank, ids)] = fewest_moves_in(hardware, bank, ids.map(id => pieces[id]))
      }

      (displaced, moves) = try known[(bank, ids)]
      cost.displaced += displaced
      cost.moves += moves
    }

    cost
  })
}

// It's none if no way keeps the rules.
pub fn fewest_possible_switches(layout: Layout) -> Int? {
  possible_costs(layout).map(cost => cost.switches).min()
}

// It's none if some code couldn't see its data, or would switch itself out to fetch.
fn switches_with(pieces: [Piece], banks: [Int], fixed_count: Int) -> Int? {
  var total = 0
  for id, piece in pieces {
    if piece.reads.any(it => banks[it] >= fixed_count and banks[it] != banks[id]) { return none }
    for call in piece.calls {
      if banks[call.callee] >= fixed_count and banks[call.callee] != banks[id] {
        total += 2 * call.rate
      }
    }

    for fetch in piece.fetches {
      if banks[fetch.target] < fixed_count or banks[fetch.target] == banks[id] { continue }
      if banks[id] >= fixed_count { return none }
      total += 2 * fetch.rate
    }
  }

  total
}

data Run { start: Int, end: Int }

// Tries each choice of which pieces stay where they were. Returns the least (displaced, moves).
fn fewest_moves_in(hardware: Cartridge, bank: Int, pieces: [Piece]) -> (Int, Int)? {
  if pieces.sum(piece => piece.size) > hardware.bank_size { return none }
  start = min(bank, hardware.fixed_count) * hardware.bank_size
  room = Run { start, end: start + hardware.bank_size }
  List
    .filled_by(1 << pieces.size, choice => choice)
    .filter_map(choice => {
      var taken = List<Run>(), moved = List<Piece>()
      for at, piece in pieces {
        if ((choice >> at) & 1) == 1 {
          if piece.spot is :pinned(_) { return none }
          moved.push(piece)
          continue
        }

        (:packed(home) | :pinned(home) | :waiting(some(home))) = piece.spot else return none
        if home.bank != bank or lowest_address(piece, home.address, room, taken) != home.address {
          return none
        }

        taken.push(Run { start: home.address, end: home.address + piece.size })
      }

      if not fit_in_some_order(moved, room, taken) { return none }
      (moved.count(piece => piece.spot is :packed(_)), moved.size)
    })
    .min()
}

// Pieces that fit at all still do when each, from the lowest up, slides down as far as it can.
fn fit_in_some_order(pieces: [Piece], room: Run, taken: [Run]) -> Bool {
  for at, first in pieces {
    address = lowest_address(first, room.start, room, taken) else continue
    above = Run { ..room, start: address + first.size }
    if fit_in_some_order(pieces[..at] + pieces[at + 1..], above, taken) { return true }
  }

  pieces.is_empty()
}

fn lowest_address(piece: Piece, from: Int, room: Run, taken: [Run]) -> Int? {
  floors = [from, room.start] + taken.map(run => run.end)
  floors
    .map(floor => floor.ceil_div(piece.alignment) * piece.alignment)
    .filter(address => address >= max(from, room.start) and address + piece.size <= room.end)
    .filter(address => taken.all(run => run.end <= address or address + piece.size <= run.start))
    .min()
}
