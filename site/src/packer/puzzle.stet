// A layout in the form that the search needs. A piece is known by its position in `nodes`, and each
// link can be followed from either end.
import ../rules/bank_map { map_banks }
import ../rules/cartridge { Cartridge, Place }
import ../rules/edits
import ../rules/layout { Layout }
import ../rules/piece { Id, Piece }
import ./fitting { Item }

// A call or a fetch, which cost the same.
pub data Edge { from: Int, to: Int, rate: Int }

pub data Node {
  id: Id,
  size: Int,
  alignment: Int,
  is_code: Bool,
  is_pinned: Bool,
  was_placed: Bool,
  home: Place?,
  // It's code that fetches more than could ever be in view with it, so it has to switch banks.
  needs_fixed_bank: Bool,
  // For code, the data that it reads. For data, the code that reads it.
  partners: List<Int> = [],
  // For code, the data that it fetches. For data, the code that fetches it.
  fetch_partners: List<Int> = [],
  // The calls and fetches that it makes, and those that it gets.
  edges: List<Edge> = [],
}

pub fn Node.is_fetcher(self) -> Bool { @is_code and not @fetch_partners.is_empty() }

// It's data that several pieces of code read or fetch.
pub fn Node.is_shared(self) -> Bool { not @is_code and @partners.size + @fetch_partners.size > 1 }

pub fn Node.item_in(self, bank: Int) -> Item {
  home = if @home is some(place) and place.bank == bank { some(Int(place.address)) } else { none }
  Item {
    size: @size,
    alignment: @alignment,
    home,
    is_pinned: @is_pinned,
    is_settled: @was_placed and home is not none,
  }
}

// `open_runs` has the longest run of bytes in each bank that no pin takes.
pub type Puzzle {
  pub readonly cartridge: Cartridge,
  pub readonly nodes: List<Node>,
  pub readonly edges: List<Edge>,
  pub readonly open_runs: List<Int>,
  pub readonly placed_count: Int,
  pub readonly has_fetches: Bool,
}
  // The search may look into any bank that a puzzle names.
  claim every node in @nodes {
    if node.home is some(home) { home.bank < @cartridge.bank_count }
  }

pub fn Puzzle.of(layout: Layout) -> Puzzle {
  var nodes = layout.pieces.map((id, piece) => Node {
    id,
    size: piece.size,
    alignment: piece.alignment,
    is_code: piece.is_code(),
    is_pinned: piece.is_pinned(),
    was_placed: not piece.is_waiting(),
    home: home_of(piece, layout.cartridge),
    needs_fixed_bank: needs_fixed_bank(layout, piece),
  })

  var edges = List<Edge>()
  for id, piece in layout.pieces {
    at = position_of(layout, id)
    for target in piece.reads.map(target => position_of(layout, target)) {
      nodes[at].partners.push_unique(target)
      nodes[target].partners.push_unique(at)
    }

    for trip in piece.trips() {
      target = position_of(layout, trip.to)
      edges.push(Edge { from: at, to: target, rate: trip.rate })
      if trip.kind == :fetch {
        nodes[at].fetch_partners.push(target)
        nodes[target].fetch_partners.push(at)
      }
    }
  }

  for edge in edges {
    for end in [edge.from, edge.to] { nodes[end].edges.push(edge) }
  }

  pins_alone = edits.rearranged(layout, Map()) catch _ { panic("the pins alone keep the rules") }
  open_runs = map_banks(pins_alone).map(bank => bank.largest_gap())
  placed_count = nodes.count(node => node.was_placed)
  has_fetches = nodes.any(node => not node.fetch_partners.is_empty())
  Puzzle { cartridge: layout.cartridge, nodes, edges, open_runs, placed_count, has_fetches }
}

// The same game, with only the pins' addresses given.
pub fn Puzzle.afresh(self) -> Puzzle {
  nodes = @nodes.map(node => if node.is_pinned {
    node
  } else {
    Node { ..node, was_placed: false, home: none }
  })

  Puzzle { ..self, nodes, placed_count: @nodes.count(node => node.is_pinned) }
}

// It's plain that some piece can't be placed. A puzzle may have no answer and still not be
// hopeless.
pub fn Puzzle.is_hopeless(self) -> Bool {
  in_view = @cartridge.bytes_in_view()
  longest_run = @open_runs.max()
  @nodes.sum(node => node.size) > @cartridge.capacity()
    or @nodes.count(node => 2 * node.size > @cartridge.bank_size) > @cartridge.bank_count
    or @nodes.any(node => not node.is_pinned and longest_run is some(run) and node.size > run)
    or @nodes.any(
      node => node.is_code and node.size + node.partners.sum(at => @nodes[at].size) > in_view
    )
}

fn needs_fixed_bank(layout: Layout, piece: Piece) -> Bool {
  in_view = layout.cartridge.bytes_in_view()
  piece.is_code()
    and piece.size + piece.fetches.sum(fetch => layout.pieces[fetch.target].size) > in_view
}

// A waiting piece may have last been in a bank that this cartridge doesn't have. It can't go back
// there, so the search treats it as new.
fn home_of(piece: Piece, cartridge: Cartridge) -> Place? {
  place = try piece.last_place()
  if place.bank < cartridge.bank_count { place } else { none }
}

fn position_of(layout: Layout, id: Id) -> Int {
  layout.pieces.position(id) else panic("a layout's links all lead somewhere")
}
