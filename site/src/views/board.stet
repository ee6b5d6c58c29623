// The cartridge, drawn as a circuit board with a chip for each bank. The blocks lie over the chips
// and not inside them, so that a block can glide from one bank to another.
import icons { Icon }
import ../project
import ../rules/bank_map { BankMap }
import ../rules/cartridge { Place }
import ../rules/piece { Id, Kind, Piece }
import ../selection
import ../words/numbers { bytes_text, range_text }
import ./dropping { Landing }
import ./geometry { Grid, label_height, memory_height }
import ./wires { WireKind, Wires, most_wires }

// A block that's shorter than this has no room for its name.
const least_labeled_height = 12.0

var window_width = Window.size().0

task follow_window {
  loop {
    await Window.wait_for(["resize"])
    @window_width = Window.size().0
  }
}

pub live grid = Grid.of(project.current.cartridge, @window_width)

pub view Board() {
  <section class="board" aria-label="Banks">
    <div
      id="banks"
      class="banks"
      on.touchmove={if dropping.is_dragging { event.prevent_default() }}
      style.height="{@grid.height()}px"
    >
      for map in project.banks { <Chip map={map}/> }
      for id, piece in project.current.pieces {
        if piece.place() is some(place) { <Block id={id} piece={piece} place={place}/> }
      }
      <Wires grid={@grid}/>
      <Landing/>
    </div>
    <Legend/>
    <p class="hint">{hint()}</p>
  </section>
}

view Chip(map: BankMap) {
  live area = @grid.chip(map.bank)
  live hardware = project.current.cartridge

  <div
    class="bank"
    data-bank={map.bank}
    class.unseen={selection.running_bank is some(running) and not @hardware.sees(running, map.bank)}
    class.fixed={@hardware.is_fixed(map.bank)}
    style.left="{@grid.percent(@area.x)}%"
    style.width="{@grid.percent(@area.width)}%"
    style.top="{@area.y}px"
  >
    <button
      class="plain bank-label"
      aria-label="Bank {map.bank}"
      aria-pressed={selection.bank == map.bank}
      style.height="{label_height}px"
      on.click={selection.choose(:bank(map.bank))}
    >
      <strong>
        "Bank {map.bank}" if @hardware.is_fixed(map.bank) { " " <em>"fixed"</em> }
      </strong>
      <small>{range_text(@hardware.start(map.bank), @hardware.bank_size)}</small>
    </button>
    <div class="memory" style.height="{memory_height}px"></div>
    <div class="bank-label" style.height="{label_height}px">
      <small class="used">"{map.used.with_commas()} used"</small>
      <small class="free">"{map.free.with_commas()} free"</small>
    </div>
  </div>
}

view Block(id: Id, piece: Piece, place: Place) {
  live area = @grid.block(place, piece.size)

  <button
    class="plain block kind-{piece.kind.name}"
    aria-label="{piece.name} in bank {place.bank}"
    aria-pressed={selection.piece_id == id}
    class.loose={not piece.is_pinned()}
    class.faded={selection.is_unrelated(id)}
    data-piece={piece.name}
    data-tip="{piece.name} · {range_text(place.address, piece.size)} · {bytes_text(piece.size)}"
    style.left="{@grid.percent(@area.x)}%"
    style.width="{@grid.percent(@area.width)}%"
    style.top="{@area.y}px"
    style.height="{@area.height}px"
    on.click={selection.choose(:piece(id))}
    on.pointerdown={dropping.press(id, event)}
  >
    if @area.height >= least_labeled_height {
      if piece.is_pinned() { <Icon name={icons.pin}/> }
      <span>{piece.name}</span>
    }
  </button>
}

fn hint() -> Text {
  if selection.running_bank is not none { return "This code can't count on seeing the dim banks." }

  how_to = "Select a piece to see what it needs, or drag it to pin it somewhere."
  if project.far_links.size > most_wires {
    "{how_to} The {most_wires} costliest calls and fetches have wires."
  } else {
    how_to
  }
}

view Legend() {
  <ul class="legend" aria-label="Key">
    for kind in Kind.all {
      <li><span class="swatch kind-{kind.name}"></span>{kind.label}</li>
    }
    for kind in WireKind.all {
      <li><span class="strand wire-{kind.name}"></span>{kind.label}</li>
    }
  </ul>
}
