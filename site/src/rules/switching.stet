// What a layout costs as the game runs.
import ./layout { Layout }
import ./piece { Call, Id, Piece }

// A far call switches to the callee's bank, and switches back when it returns.
pub const switches_per_call = 2

// A call to code that the caller can't see, and how many switches a second that takes.
pub data FarCall { caller: Id, callee: Id, switches: Int }

// The costliest come first. A call to or from a piece that's waiting isn't counted.
pub fn far_calls(layout: Layout) -> List<FarCall> {
  claim result.sum(call => call.switches) == switches_in_play(layout)
  claim every i in 1..result.size { result[i - 1].switches >= result[i].switches }

  var found = List<FarCall>()
  for caller, piece in layout.pieces {
    here = piece.place() else continue
    for call in piece.calls {
      there = layout.pieces[call.callee].place() else continue
      if layout.cartridge.sees(here.bank, there.bank) { continue }
      found.push(FarCall { caller, callee: call.callee, switches: call.rate * switches_per_call })
    }
  }

  found.sorted_by(call => -call.switches)
}

pub fn switches(layout: Layout) -> Int {
  claim result == switches_in_play(layout)

  far_calls(layout).sum(call => call.switches)
}

// Each call to a switchable bank, from any other bank, switches once in and once back.
pub spec fn switches_in_play(layout: Layout) -> Int {
  layout.pieces.values().sum(caller => caller.calls.sum(call => cost_of(layout, caller, call)))
}

spec fn cost_of(layout: Layout, caller: Piece, call: Call) -> Int {
  from = caller.place()?.bank else return 0
  to = layout.pieces.get(call.callee)?.place()?.bank else return 0
  if to >= layout.cartridge.fixed_count and to != from { 2 * call.rate } else { 0 }
}
