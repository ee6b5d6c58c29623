// A layout in the form that the search needs. A piece is known by its position in `nodes`, and each
// link can be followed from either end.
import ../rules/bank_map { map_banks }
import ../rules/cartridge { Cartridge, Place }
import ../rules/edits
import ../rules/layout { Layout }
import ../rules/piece { Id, Piece }
import ./fitting { Item }

pub data Edge { caller: Int, callee: Int, rate: Int }

pub data Node {
  id: Id,
  size: Int,
  alignment: Int,
  is_code: Bool,
  is_pinned: Bool,
  was_placed: Bool,
  home: Place?,
  // For code, the data that it reads. For data, the code that reads it.
  partners: List<Int> = [],
  // The calls that it makes, and those that it gets.
  edges: List<Edge> = [],
}

pub fn Node.item_in(self, bank: Int) -> Item {
  home = if @home is some(place) and place.bank == bank { some(Int(place.address)) } else { none }
  Item {
    size: @size,
    alignment: @alignment,
    home,
    is_pinned: @is_pinned,
    is_settled: @was_placed and home is not none,
  }
}

// `open_runs` has the longest run of bytes in each bank that no pin takes.
pub type Puzzle {
  pub readonly cartridge: Cartridge,
  pub readonly nodes: List<Node>,
  pub readonly edges: List<Edge>,
  pub readonly open_runs: List<Int>,
  pub readonly placed_count: Int,
}
  // The search may look into any bank that a puzzle names.
  claim every node in @nodes {
    if node.home is some(home) { home.bank < @cartridge.bank_count }
  }

pub fn Puzzle.of(layout: Layout) -> Puzzle {
  var nodes = layout.pieces.map((id, piece) => Node {
    id,
    size: piece.size,
    alignment: piece.alignment,
    is_code: piece.is_code(),
    is_pinned: piece.is_pinned(),
    was_placed: not piece.is_waiting(),
    home: home_of(piece, layout.cartridge),
  })

  var edges = List<Edge>()
  for id, piece in layout.pieces {
    at = position_of(layout, id)
    for target in piece.reads.map(target => position_of(layout, target)) {
      nodes[at].partners.push_unique(target)
      nodes[target].partners.push_unique(at)
    }

    for call in piece.calls {
      edge = Edge { caller: at, callee: position_of(layout, call.callee), rate: call.rate }
      edges.push(edge)
      for end in [edge.caller, edge.callee] { nodes[end].edges.push(edge) }
    }
  }

  pins_alone = edits.rearranged(layout, Map()) catch _ { panic("the pins alone keep the rules") }
  open_runs = map_banks(pins_alone).map(bank => bank.largest_gap())
  placed_count = nodes.count(node => node.was_placed)
  Puzzle { cartridge: layout.cartridge, nodes, edges, open_runs, placed_count }
}

// A waiting piece may have last been in a bank that this cartridge doesn't have. It can't go back
// there, so the search treats it as new.
fn home_of(piece: Piece, cartridge: Cartridge) -> Place? {
  place = try piece.last_place()
  if place.bank < cartridge.bank_count { place } else { none }
}

fn position_of(layout: Layout, id: Id) -> Int {
  layout.pieces.position(id) else panic("a layout's links all lead somewhere")
}
