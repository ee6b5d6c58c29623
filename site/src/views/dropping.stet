// Dragging a piece to a place, which pins it there. Nothing changes until it's dropped.
import page
import extra/sortable/dragging
import widgets/toasts
import ../project
import ../rules/cartridge { Place }
import ../rules/edits
import ../rules/piece { Id, Piece }
import ../rules/snapping { snap }
import ../rules/switching { switches }
import ../selection
import ../words/numbers { counted, place_text }
import ./board

var held: Id? = none
var target: Place? = none

// How far below the block's top it was picked up, in pixels.
var grip = 0.0

live drag =
  dragging.drag<Id>(on.lift: lift(value), on.follow: aim(), on.drop: drop(), on.cancel: let_go())

pub live is_dragging = @held is not none

pub fn press(id: Id, pointer: PointerEvent) {
  if @drag.begin(id, pointer.handle) { @grip = pointer.y }
}

fn lift(id: Id) {
  if project.current.pieces.get(id) is some(piece) and piece.is_pinned() {
    toasts.show("{piece.name} is pinned. Unpin it to move it.")
    return
  }

  @held = id
  aim()
}

// The board can move under a pointer that's still, as it does when the page scrolls.
task keep_aiming {
  run while @is_dragging

  loop {
    _ = await Window.next_frame()
    aim()
  }
}

fn aim() {
  place = place_under_pointer()
  if place != @target { @target = place }
}

fn place_under_pointer() -> Place? {
  (id, _) = try loose_piece()
  if is_board_hidden_at(@drag.pointer) { return none }
  frame = try page.rect("#banks")
  x = (@drag.pointer.x - frame.x) / frame.width * board.grid.width()
  y = @drag.pointer.y - frame.y
  bank = try board.grid.bank_at(x, y)
  snap(project.current, id, bank, board.grid.offset_at(bank, y - @grip))
}

// A drag goes on outside the window, and in a narrow one the details lie over the board.
fn is_board_hidden_at(point: dragging.Point) -> Bool {
  (width, height) = Window.size()
  not (0.0 <= point.x < F64(width) and 0.0 <= point.y < F64(height))
    or (page.rect(".details") is some(panel)
      and 0.0 <= point.x - panel.x < panel.width
      and 0.0 <= point.y - panel.y < panel.height)
}

// The held piece may have been deleted or pinned since it was lifted.
fn loose_piece() -> (Id, Piece)? {
  id = try @held
  piece = try project.current.pieces.get(id)
  if piece.is_pinned() { none } else { (id, piece) }
}

fn drop() {
  if loose_piece() is some((id, _)) and place_under_pointer() is some(place) {
    project.pin(id, place) catch e { toasts.show(e.message, kind: :warning) }

    selection.choose(:piece(id))
  }

  let_go()
}

pub fn cancel() {
  @drag.stop()
  let_go()
}

fn let_go() { (@held, @target) = (none, none) }

// Where the held piece would land, and what would come of that.
pub view Landing() {
  (id, piece) = loose_piece() else return
  place = @target else return
  area = board.grid.block(place, piece.size)
  outcome = forecast(id, Piece { ..piece, spot: :pinned(place) })

  <div
    class="landing kind-{piece.kind.name}"
    class.refused={outcome is none}
    style.left="{board.grid.percent(area.x)}%"
    style.width="{board.grid.percent(area.width)}%"
    style.top="{area.y}px"
    style.height="{area.height}px"
  >
    <p><strong>{place_text(place)}</strong>" {outcome else "clashes with a pin"}"</p>
  </div>
}

fn forecast(id: Id, piece: Piece) -> Text? {
  after = edits.with_piece(project.current, id, piece) catch _ { return none }
  lifted = after.waiting().size - project.waiting.size
  if lifted > 0 {
    "lifts {counted(lifted, "piece", "pieces")}"
  } else {
    counted(switches(after), "switch", "switches")
  }
}
