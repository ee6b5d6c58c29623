// The cartridge, drawn as a circuit board with a chip for each bank. The blocks lie over the chips
// and not inside them, so that a block can glide from one bank to another.
import icons { Icon }
import ../project
import ../rules/bank_map { BankMap }
import ../rules/cartridge { Place }
import ../rules/piece { Id, Piece }
import ../words/numbers { bytes_text, range_text }
import ./geometry { Area, Grid, curve_between, label_height, memory_height }

// A block that's shorter than this has no room for its name.
const least_labeled_height = 12.0

var window_width = Window.size().0

task follow_window {
  loop {
    await Window.wait_for(["resize"])
    @window_width = Window.size().0
  }
}

live grid = Grid.of(project.current.cartridge, @window_width)

pub view Board() {
  <section class="board" aria-label="Banks">
    <div id="banks" class="banks" style.height="{@grid.height()}px">
      for map in project.banks { <Chip map={map}/> }
      for _, piece in project.current.pieces {
        if piece.place() is some(place) { <Block piece={piece} place={place}/> }
      }
      <Wires/>
    </div>
  </section>
}

view Chip(map: BankMap) {
  live area = @grid.chip(map.bank)
  live hardware = project.current.cartridge

  <div
    class="bank"
    data-bank={map.bank}
    class.fixed={@hardware.is_fixed(map.bank)}
    style.left="{@grid.percent(@area.x)}%"
    style.width="{@grid.percent(@area.width)}%"
    style.top="{@area.y}px"
  >
    <div class="bank-label" style.height="{label_height}px">
      <strong>
        "Bank {map.bank}" if @hardware.is_fixed(map.bank) { " " <em>"fixed"</em> }
      </strong>
      <small>{range_text(@hardware.start(map.bank), @hardware.bank_size)}</small>
    </div>
    <div class="memory" style.height="{memory_height}px"></div>
    <div class="bank-label" style.height="{label_height}px">
      <small class="used">"{map.used.with_commas()} used"</small>
      <small class="free">"{map.free.with_commas()} free"</small>
    </div>
  </div>
}

view Block(piece: Piece, place: Place) {
  live area = @grid.block(place, piece.size)

  <button
    class="plain block kind-{piece.kind.name}"
    aria-label="{piece.name} in bank {place.bank}"
    data-piece={piece.name}
    data-tip="{piece.name} · {range_text(place.address, piece.size)} · {bytes_text(piece.size)}"
    style.left="{@grid.percent(@area.x)}%"
    style.width="{@grid.percent(@area.width)}%"
    style.top="{@area.y}px"
    style.height="{@area.height}px"
  >
    if @area.height >= least_labeled_height {
      if piece.is_pinned() { <Icon name={icons.pin}/> }
      <span>{piece.name}</span>
    }
  </button>
}

view Wires() {
  <svg
    class="wires"
    viewBox="0 0 {@grid.width()} {@grid.height()}"
    preserveAspectRatio="none"
    aria-hidden="true"
  >
    for call in project.far_calls key (call.caller, call.callee) {
      <Wire from={call.caller} to={call.callee} thickness={thickness_for(call.switches)}/>
    }
  </svg>
}

fn thickness_for(switches: Int) -> F64 { min(0.8 + F64(switches).sqrt() / 7.0, 6.0) }

view Wire(from: Id, to: Id, thickness: F64) {
  start = area_of(from) else return
  end = area_of(to) else return
  curve = curve_between(start, end)
  (a, b) = (curve.from, curve.to)

  // The key makes a wire that has moved fade in again, once its blocks have landed.
  <g class="wire" key="{a.x} {a.y} {b.x} {b.y}">
    <path
      class="line"
      d="M {a.x} {a.y} C {a.x + a.bend} {a.y} {b.x + b.bend} {b.y} {b.x} {b.y}"
      stroke-width={thickness}
    />
    <path d="M {b.x} {b.y} h 0" stroke-width={thickness + 5.0}/>
  </g>
}

fn area_of(id: Id) -> Area? {
  piece = try project.current.pieces.get(id)
  @grid.block(try piece.place(), piece.size)
}
