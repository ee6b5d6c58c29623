import icons { Icon }
import ../project
import ../selection
import ./bank_panel { BankPanel }
import ./overview_panel { OverviewPanel }
import ./piece_panel { PiecePanel }

pub view Sidebar() {
  <aside id="sidebar" class="sidebar" tabindex="-1">
    if selection.piece_id is some(id) {
      <PiecePanel key={id} id={id} piece={project.current.pieces[id]}/>
    } else if selection.bank is some(bank) {
      <BankPanel map={project.banks[bank]}/>
    }
    <OverviewPanel/>
  </aside>
}

// The frame for the details of whatever is selected.
pub view Details(title: Str, children: view()) {
  <section class="panel details">
    <header>
      <h2>{title}</h2>
      <button class="ghost icon small" aria-label="Close details" on.click={selection.clear()}>
        <Icon name={icons.x}/>
      </button>
    </header>
    children()
  </section>
}
