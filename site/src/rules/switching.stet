// What a layout costs as the game runs.
import ./cartridge { Bank }
import ./layout { Layout }
import ./piece { Id, Piece, Rate }

// A far call or fetch switches to its target's bank, and switches back when it's done.
pub const switches_per_trip = 2

pub type LinkKind = call | fetch

// A call or a fetch of something that the code can't see, and how many switches a second that
// takes. `bank` is the one that's switched in.
pub data FarLink { from: Id, to: Id, kind: LinkKind, bank: Bank, switches: Int }

// The costliest come first. A link to or from a piece that's waiting isn't counted.
pub fn far_links(layout: Layout) -> List<FarLink> {
  claim is_permutation(result, links_that_switch(layout))
  claim result.sum(link => link.switches) == switches_in_play(layout)
  claim every i in 1..result.size { result[i - 1].switches >= result[i].switches }

  var found = List<FarLink>()
  for from, piece in layout.pieces {
    for call in piece.calls {
      found.push(if_far(layout, from, call.callee, :call, call.rate) else continue)
    }

    for fetch in piece.fetches {
      found.push(if_far(layout, from, fetch.target, :fetch, fetch.rate) else continue)
    }
  }

  found.sorted_by(link => -link.switches)
}

fn if_far(layout: Layout, from: Id, to: Id, kind: LinkKind, rate: Rate) -> FarLink? {
  (here, there) = (try layout.pieces[from].place(), try layout.pieces[to].place())
  if layout.cartridge.sees(here.bank, there.bank) { return none }
  FarLink { from, to, kind, bank: there.bank, switches: rate * switches_per_trip }
}

pub fn switches(layout: Layout) -> Int {
  claim result == switches_in_play(layout)

  far_links(layout).sum(link => link.switches)
}

// Each call or fetch into a switchable bank, from any other bank, switches once in and once back.
pub spec fn switches_in_play(layout: Layout) -> Int {
  layout.pieces.values().sum(
    code => code.calls.sum(call => cost_of(layout, code, call.callee, call.rate))
      + code.fetches.sum(fetch => cost_of(layout, code, fetch.target, fetch.rate))
  )
}

spec fn cost_of(layout: Layout, code: Piece, target: Id, rate: Rate) -> Int {
  from = code.place()?.bank else return 0
  to = layout.pieces.get(target)?.place()?.bank else return 0
  if to >= layout.cartridge.fixed_count and to != from { 2 * rate } else { 0 }
}

// One entry for each call and each fetch that costs anything.
pub spec fn links_that_switch(layout: Layout) -> List<FarLink> {
  layout.pieces.keys().flat_map(
    from => layout.pieces[from].calls.filter_map(
      call => entry_for(layout, from, call.callee, :call, call.rate)
    )
      + layout.pieces[from].fetches.filter_map(
        fetch => entry_for(layout, from, fetch.target, :fetch, fetch.rate)
      )
  )
}

spec fn entry_for(layout: Layout, from: Id, to: Id, kind: LinkKind, rate: Rate) -> FarLink? {
  if cost_of(layout, try layout.pieces.get(from), to, rate) == 0 { return none }
  FarLink { from, to, kind, bank: try layout.pieces.get(to)?.place()?.bank, switches: 2 * rate }
}
