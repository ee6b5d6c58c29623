// The line above the board, which says how things stand and what to do next.
import ../packing

pub view Status() {
  <div class="standing">
    <p id="status" role="status">{@message}</p>
  </div>
}

live message = if packing.repack.running {
  "Trying thousands of packings…"
} else {
  packing.last_report?.summary()
    else "Everything fits. Each red wire is a call that switches banks, and Pack looks for a layout with fewer switches."
}
