// What a layout costs as the game runs.
import ./cartridge { Bank }
import ./layout { Layout }
import ./piece { Call, Fetch, Id, Piece, Rate, TripKind }

// A far call or fetch switches to its target's bank, and switches back when it's done.
const switches_per_trip = 2

// A call or a fetch of something that the code can't see, and how many switches a second that
// takes. `bank` is the one that's switched in.
pub data FarLink { from: Id, to: Id, kind: TripKind, rate: Rate, bank: Bank, switches: Int }

// The costliest come first. A link to or from a piece that's waiting isn't counted.
pub fn far_links(layout: Layout) -> List<FarLink> {
  claim is_permutation(result, links_that_switch(layout))
  claim result.sum(link => link.switches) == switches_in_play(layout)
  claim every i in 1..result.size { result[i - 1].switches >= result[i].switches }

  found = layout.pieces.keys().flat_map(from => far_links_from(layout, from))
  prove found == links_that_switch(layout)
  proof the_links_add_up(layout, layout.pieces.size)
  found.sorted_by(link => -link.switches)
}

fn far_links_from(layout: Layout, from: Id) -> List<FarLink> {
  require layout.pieces.has(from)
  claim result == entries_from(layout, from)

  piece = layout.pieces[from]
  piece.calls.filter_map(call => if_far(layout, from, call.callee, :call, call.rate))
    + piece.fetches.filter_map(fetch => if_far(layout, from, fetch.target, :fetch, fetch.rate))
}

fn if_far(layout: Layout, from: Id, to: Id, kind: TripKind, rate: Rate) -> FarLink? {
  (here, there) = (try layout.pieces[from].place(), try layout.pieces[to].place())
  if layout.cartridge.sees(here.bank, there.bank) { return none }
  FarLink { from, to, kind, rate, bank: there.bank, switches: rate * switches_per_trip }
}

pub fn switches(layout: Layout) -> Int {
  claim result == switches_in_play(layout)

  far_links(layout).sum(link => link.switches)
}

// Each call or fetch into a switchable bank, from any other bank, switches once in and once back.
pub spec fn switches_in_play(layout: Layout) -> Int {
  layout.pieces.values().sum(code => switches_from(layout, code))
}

spec fn switches_from(layout: Layout, code: Piece) -> Int {
  code.calls.sum(call => cost_of(layout, code, call.callee, call.rate))
    + code.fetches.sum(fetch => cost_of(layout, code, fetch.target, fetch.rate))
}

spec fn cost_of(layout: Layout, code: Piece, target: Id, rate: Rate) -> Int {
  from = code.place()?.bank else return 0
  to = layout.pieces.get(target)?.place()?.bank else return 0
  if to >= layout.cartridge.fixed_count and to != from { 2 * rate } else { 0 }
}

// One entry for each call and each fetch that costs anything.
pub spec fn links_that_switch(layout: Layout) -> List<FarLink> {
  layout.pieces.keys().flat_map(from => entries_from(layout, from))
}

spec fn entries_from(layout: Layout, from: Id) -> List<FarLink> {
  call_entries(layout, from, layout.pieces[from].calls)
    + fetch_entries(layout, from, layout.pieces[from].fetches)
}

spec fn call_entries(layout: Layout, from: Id, calls: [Call]) -> List<FarLink> {
  calls.filter_map(call => entry_for(layout, from, call.callee, :call, call.rate))
}

spec fn fetch_entries(layout: Layout, from: Id, fetches: [Fetch]) -> List<FarLink> {
  fetches.filter_map(fetch => entry_for(layout, from, fetch.target, :fetch, fetch.rate))
}

spec fn entry_for(layout: Layout, from: Id, to: Id, kind: TripKind, rate: Rate) -> FarLink? {
  if cost_of(layout, try layout.pieces.get(from), to, rate) == 0 { return none }
  bank = try layout.pieces.get(to)?.place()?.bank
  FarLink { from, to, kind, rate, bank, switches: 2 * rate }
}

// The entries of the first `count` pieces add up to what those pieces cost.
proof fn the_links_add_up(layout: Layout, count: Int) {
  require 0 <= count <= layout.pieces.size
  claim layout.pieces.keys()[..count]
      .flat_map(from => entries_from(layout, from))
      .sum(link => link.switches)
    == layout.pieces.values()[..count].sum(code => switches_from(layout, code))

  if count == 0 { return }
  the_links_add_up(layout, count - 1)
  last = layout.pieces.keys()[count - 1]
  the_calls_add_up(layout, last, layout.pieces[last].calls)
  the_fetches_add_up(layout, last, layout.pieces[last].fetches)
  prove entries_from(layout, last).sum(link => link.switches)
    == switches_from(layout, layout.pieces.values()[count - 1])
}

proof fn the_calls_add_up(layout: Layout, from: Id, calls: [Call]) {
  require layout.pieces.has(from)
  claim call_entries(layout, from, calls).sum(link => link.switches)
    == calls.sum(call => cost_of(layout, layout.pieces[from], call.callee, call.rate))

  if calls.size > 0 { the_calls_add_up(layout, from, calls[..calls.size - 1]) }
}

proof fn the_fetches_add_up(layout: Layout, from: Id, fetches: [Fetch]) {
  require layout.pieces.has(from)
  claim fetch_entries(layout, from, fetches).sum(link => link.switches)
    == fetches.sum(fetch => cost_of(layout, layout.pieces[from], fetch.target, fetch.rate))

  if fetches.size > 0 {
    the_fetches_add_up(layout, from, fetches[..fetches.size - 1])
  }
}

// The two have the same pieces and links, and any trip costs the same in both.
pub spec fn has_the_same_trips(before: Layout, after: Layout) -> Bool {
  after.pieces.keys() == before.pieces.keys() and every id, was in before.pieces {
    after.pieces.has(id)
      and after.pieces[id].calls == was.calls
      and after.pieces[id].fetches == was.fetches
      and every target: Id {
        every rate: Rate {
          cost_of(after, after.pieces[id], target, rate) == cost_of(before, was, target, rate)
        }
      }
  }
}

pub proof fn the_same_trips_cost_the_same(before: Layout, after: Layout, count: Int) {
  require has_the_same_trips(before, after) and 0 <= count <= before.pieces.size
  claim after.pieces.values()[..count].sum(code => switches_from(after, code))
    == before.pieces.values()[..count].sum(code => switches_from(before, code))

  if count == 0 { return }
  the_same_trips_cost_the_same(before, after, count - 1)
  last = before.pieces.keys()[count - 1]
  (was, now) = (before.pieces[last], after.pieces[last])

  // Its calls cost the same, term by term.
  sum_same(
    was.calls,
    call => cost_of(after, now, call.callee, call.rate),
    call => cost_of(before, was, call.callee, call.rate),
  )

  // So do its fetches.
  sum_same(
    was.fetches,
    fetch => cost_of(after, now, fetch.target, fetch.rate),
    fetch => cost_of(before, was, fetch.target, fetch.rate),
  )
  prove switches_from(after, after.pieces.values()[count - 1])
    == switches_from(before, before.pieces.values()[count - 1])
}
