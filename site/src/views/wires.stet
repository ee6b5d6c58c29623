// The wires over the board. They show every far call and fetch, or all the links of the selected
// piece.
import ../project
import ../rules/links { Link }
import ../rules/piece { Id, TripKind }
import ../selection
import ./geometry { Area, Grid, curve_between }

// More than this would hide the banks of a large game.
pub const most_wires = 60

pub table WireKind | label: Str {
  far_call         | "Call that switches"
  near_call        | "Free call"
  far_fetch        | "Fetch that switches"
  near_fetch       | "Free fetch"
  reading          | "Read"
}

data Wire { from: Id, to: Id, kind: WireKind, rate: Int = 0 }

live wires: List<Wire> = if selection.piece_id is not none {
  selection.links.map(wire_for)
} else {
  project.far_links[..min(project.far_links.size, most_wires)].map(link => Wire {
    from: link.from,
    to: link.to,
    kind: wire_kind(link.kind, is_far: true),
    rate: link.rate,
  })
}

fn wire_for(link: Link) -> Wire {
  (from, to) = (link.from, link.to)
  :trip(kind, rate) = link.kind else return Wire { from, to, kind: :reading }
  is_far = project.far_links.any(far => far.from == from and far.to == to)
  Wire { from, to, kind: wire_kind(kind, is_far), rate }
}

table wire_kind(kind: TripKind, is_far: Bool) -> WireKind {
  :call  | true  => :far_call
  :call  | false => :near_call
  :fetch | true  => :far_fetch
  :fetch | false => :near_fetch
}

fn Wire.thickness(self) -> F64 {
  if @kind == :reading { 2.0 } else { min(0.8 + F64(@rate).sqrt() / 5.0, 6.0) }
}

pub view Wires(grid: Grid) {
  <svg
    class="wires"
    viewBox="0 0 {grid.width()} {grid.height()}"
    preserveAspectRatio="none"
    aria-hidden="true"
  >
    for index, wire in @wires key index { <WireLine grid={grid} wire={wire}/> }
  </svg>
}

view WireLine(grid: Grid, wire: Wire) {
  start = area_of(grid, wire.from) else return
  end = area_of(grid, wire.to) else return
  curve = curve_between(start, end)
  (a, b) = (curve.from, curve.to)

  // The key makes a wire that has moved fade in again, as its blocks land.
  <g class="wire wire-{wire.kind.name}" key="{a.x} {a.y} {b.x} {b.y}">
    <path
      class="line"
      d="M {a.x} {a.y} C {a.x + a.bend} {a.y} {b.x + b.bend} {b.y} {b.x} {b.y}"
      stroke-width={wire.thickness()}
    />
    <path d="M {b.x} {b.y} h 0" stroke-width={wire.thickness() + 5.0}/>
  </g>
}

fn area_of(grid: Grid, id: Id) -> Area? {
  piece = try project.current.pieces.get(id)
  grid.block(try piece.place(), piece.size)
}
