// The sidebar's lists of what the last packing or drop moved, and of the calls and fetches that
// switch banks.
import ../last_report
import ../project
import ../words/numbers { place_text }
import ../words/report { Report }
import ./piece_link { PieceLink }

pub view OverviewPanel() {
  if last_report.shown is some(latest) and not latest.moves().is_empty() {
    <Moves latest={latest}/>
  }
  <FarLinks/>
}

view Moves(latest: Report) {
  <section class="panel">
    <h2>"What moved"</h2>
    <ul id="moves" class="lines">
      for move in latest.moves() {
        <li>
          <PieceLink id={move.id}/>
          <span class="mono">
            " {move.from.map(it => place_text(it)) else "new"} → {place_text(move.to)}"
          </span>
        </li>
      }
    </ul>
  </section>
}

view FarLinks() {
  <section class="panel">
    <h2>"Where the switches come from"</h2>
    <p class="muted">
      "Running code sees its own bank and the fixed ones. A call or a fetch into any other bank takes two switches: one in, and one back."
    </p>
    if project.far_links.first() is some(worst) {
      <ul id="far-links" class="lines">
        for index, link in project.far_links key index {
          <li class="metered" style.background-size="{link.switches * 100 / worst.switches}% 2px">
            <span>
              <PieceLink id={link.from}/>" → "<PieceLink id={link.to}/>
              if link.kind == :fetch { " " <small class="muted">"(fetch)"</small> }
            </span>
            <span class="mono">" {link.switches.with_commas()}"</span>
          </li>
        }
      </ul>
    } else {
      <p>"No call or fetch has to switch banks."</p>
    }
  </section>
}
