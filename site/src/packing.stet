// Runs the packer in the background, for Pack and Fit in.
import worker
import widgets/toasts
import ./last_report
import ./packer/pack { pack }
import ./packer/request { Goal, first_seed }
import ./project
import ./words/report { Report }

var next_seed = first_seed

pub action repack(goal: Goal) {
  skip if running

  (before, seed) = (copy project.current, copy @next_seed)
  @next_seed += 1
  from_worker = await worker.run(() => pack(before, goal, seed: seed))
  after = from_worker else pack(before, goal, seed: seed)

  // A small game packs at once, and without this pause a press might seem to have done nothing.
  await sleep(200ms)
  project.accept_packing(before, after) catch _ {
    toasts.show("The project changed while it was being packed, so pack it again.", kind: :warning)
    return
  }

  last_report.set(Report { change: :packing, before, after })
}
