// Runs the packer in the background, or drops the empty banks, and remembers what was last done.
import worker
import widgets/toasts
import ./packer/pack { pack }
import ./packer/report { Report }
import ./packer/request { Goal, first_seed }
import ./project
import ./rules/bank_map { map_bank }
import ./selection
import ./words/dropped_banks { describe_drop }

var next_seed = first_seed
var latest: Report? = none

// A report is only shown beside the layout that it describes.
pub live last_report: Report? = if @latest?.after == project.current { @latest } else { none }

pub action repack(goal: Goal) {
  skip if running

  (before, seed) = (copy project.current, copy @next_seed)
  @next_seed += 1
  from_worker = await worker.run(() => pack(before, goal, seed: seed))
  after = from_worker else pack(before, goal, seed: seed)

  // A small game packs at once, and without this pause a press might seem to have done nothing.
  await sleep(200ms)
  project.accept_packing(before, after) catch _ {
    toasts.show("The project changed while it was being packed, so pack it again.", kind: :warning)
    return
  }

  @latest = Report { before, after }
}

pub fn drop_empty_banks() {
  (before, selected) = (copy project.current, copy selection.bank)
  project.drop_empty_banks() catch e {
    toasts.show(e.message, kind: :warning, duration: 10s)
    return
  }

  // A report would replace the last one, whose list of moves may still be wanted.
  if project.current == before {
    toasts.show(describe_drop(before, before), duration: 10s)
    return
  }

  @latest = Report { before, after: project.current }

  // The selected number may now belong to another bank.
  if selected is some(bank) and project.banks.get(bank) != map_bank(before, bank) {
    selection.clear()
  }
}
