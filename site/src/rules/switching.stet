// What a layout costs as the game runs.
import ./layout { Layout }
import ./piece { Id }

// A far call switches to the callee's bank, and switches back when it returns.
pub const switches_per_call = 2

// A call to code that the caller can't see, and how many switches a second that takes.
pub data FarCall { caller: Id, callee: Id, switches: Int }

// The costliest come first. A call to or from a piece that's waiting isn't counted.
pub fn far_calls(layout: Layout) -> List<FarCall> {
  var found = List<FarCall>()
  for caller, piece in layout.pieces {
    here = piece.place() else continue
    for call in piece.calls {
      there = layout.pieces[call.callee].place() else continue
      if layout.cartridge.sees(here.bank, there.bank) { continue }
      found.push(FarCall { caller, callee: call.callee, switches: call.rate * switches_per_call })
    }
  }

  found.sorted_by(call => -call.switches)
}

pub fn switches(layout: Layout) -> Int { far_calls(layout).sum(call => call.switches) }
