// The lines above the board, which say how things stand and what to do next.
import ../last_report
import ../packing
import ../project
import ../words/numbers { bytes_text, counted }
import ../words/waiting { excess_bytes, why_waiting }
import ./piece_link { PieceLink }

pub view Status() {
  <div class="standing" class.unfinished={not project.waiting.is_empty()}>
    <p id="status" role="status">{message()}</p>
    if not project.waiting.is_empty() { <Shelf/> }
  </div>
}

fn message() -> Text {
  if packing.repack.running { return "Trying thousands of packings…" }
  if last_report.shown is some(latest) { return latest.summary() }
  if project.is_unreadable {
    return "The saved project couldn't be read, so this is the example."
  }

  if project.current.pieces.is_empty() { return "The cartridge is empty. Add a piece to begin." }
  if not project.waiting.is_empty() {
    return "{counted(project.waiting.size, "piece is", "pieces are")} waiting for a place."
  }

  if project.far_links.is_empty() { return "Everything fits, and no call switches banks." }
  if project.far_links.any(link => link.kind == :fetch) {
    return "Everything fits. Each blue wire is a fetch that switches banks, and each red one a call. Pack looks for a layout with fewer switches."
  }

  "Everything fits. Each red wire is a call that switches banks, and Pack looks for a layout with fewer switches."
}

view Shelf() {
  live excess = excess_bytes(project.current)

  <button
    data-tip="Place them, moving as little else as possible"
    on.click={packing.repack(:fewest_moves)}
  >
    "Fit in"
  </button>
  <ul id="shelf">
    if @excess > 0 {
      <li>
        "The game is {bytes_text(@excess)} larger than the cartridge, so it needs more banks."
      </li>
    }
    for id in project.waiting {
      <li><PieceLink id={id}/>" {why_waiting(project.current, id)}."</li>
    }
  </ul>
}
