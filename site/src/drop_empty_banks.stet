// Drop empty banks, from the Project menu.
import widgets/toasts
import ./last_report
import ./project
import ./selection
import ./words/dropped_banks { describe_drop }
import ./words/report { Report }

pub fn run() {
  before = copy project.current
  project.drop_empty_banks() catch e {
    toasts.show(e.message, kind: :warning, duration: 10s)
    return
  }

  // A report would replace the last one, whose list of moves may still be wanted.
  if project.current == before {
    toasts.show(describe_drop(before, before), duration: 10s)
    return
  }

  last_report.set(Report { change: :dropping_banks, before, after: project.current })
  selection.close_bank_if_renumbered(before)
}
