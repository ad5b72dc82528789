// Dragging the mouse across cells, to mark them all blank or pencil them all, in one move.
import ./game
import ./grid { Cell }
import ./moves

// The cells that the mouse has crossed since its button went down.
var trail: List<Cell> = []

// The cell that the mouse was last in, unless it has left the table since.
var latest: Cell? = none

// A sweep that ends where it began is also a click there, which has to be ignored.
var has_left_first_cell = false

// The note that a sweep adds, unless it marks blanks.
pub live note = moves.note_for(moves.tool)

// The cells that will be marked or pencilled if the button is let go now.
pub live swept = @trail.filter(
  cell => @has_left_first_cell and game.position.layout.has(cell) and game.position.is_open(cell)
)

pub fn begin(cell: Cell, event: PointerEvent) {
  has_tool = moves.tool == :blank or @note is not none
  can_sweep = has_tool and event.button == 0 and not event.touch and not game.is_solved
  @trail = if can_sweep { [cell] } else { [] }
  @latest = cell
  @has_left_first_cell = false
}

pub fn enter(cell: Cell) {
  if @trail.is_empty() { return }
  from = @latest else cell
  @trail += game.position.layout.cells()
    .filter(it => (it == cell or it.is_on_run(from, cell)) and not @trail.has(it))
  @latest = cell
  @has_left_first_cell = @trail.size > 1
}

pub fn leave_table() { @latest = none }

pub fn click(cell: Cell, event: PointerEvent) {
  is_from_keyboard = event.click_count == 0
  if is_from_keyboard or not @has_left_first_cell { moves.press(cell) }
}

// The button may be let go anywhere in the window.
task finish {
  run while not @trail.is_empty()

  await Window.wait_for(["pointerup"])
  if @note is some(pole) { moves.add_notes(@swept, pole) } else { moves.mark(@swept, :blank) }
  @trail = []
}

task abandon {
  run while not @trail.is_empty()

  await Window.wait_for(["pointercancel", "contextmenu", "keydown", "blur"])
  @trail = []
}
