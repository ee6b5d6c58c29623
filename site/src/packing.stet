// Runs the packer in the background, and remembers what it last did.
import worker
import widgets/toasts
import ./packer/pack { pack }
import ./packer/placing { Goal }
import ./packer/report { Report }
import ./project

var tries = 0
var latest: Report? = none

// A report is only shown beside the layout that it describes.
pub live last_report: Report? = if @latest?.after == project.current { @latest } else { none }

pub action repack(goal: Goal) {
  skip if running

  (before, seed) = (copy project.current, copy @tries)
  @tries += 1
  from_worker = await worker.run(() => pack(before, goal, seed: seed))
  after = from_worker else pack(before, goal, seed: seed)

  // A small game packs at once, and without this pause a press might seem to have done nothing.
  await sleep(200ms)
  project.accept_packing(before, after) catch _ {
    toasts.show("The project changed while it was being packed, so pack it again.", kind: :warning)
    return
  }

  @latest = Report { before, after }
}
