// Dragging the mouse across cells, to mark them all blank in one move.
import ./game
import ./grid { Cell }

// The cells that the mouse has been in since its button went down.
var trail: List<Cell> = []

// A sweep that ends where it began is also a click there, which has to be ignored.
var has_left_first_cell = false

// The cells that will be marked if the button is let go now.
pub live swept = @trail.filter(
  cell => @has_left_first_cell and game.position.layout.has(cell) and game.position.is_open(cell)
)

pub fn begin(cell: Cell, event: PointerEvent) {
  can_sweep = game.tool == :blank and event.button == 0 and not event.touch and not game.is_solved
  @trail = if can_sweep { [cell] } else { [] }
  @has_left_first_cell = false
}

pub fn enter(cell: Cell) {
  if @trail.is_empty() or @trail.has(cell) { return }
  @trail.push(cell)
  @has_left_first_cell = true
}

pub fn click(cell: Cell, event: PointerEvent) {
  is_from_keyboard = event.click_count == 0
  if is_from_keyboard or not @has_left_first_cell { game.press(cell) }
}

// The button may be let go anywhere in the window.
task finish {
  run while not @trail.is_empty()

  await Window.wait_for(["pointerup"])
  game.mark(@swept, :blank)
  @trail = []
}

task abandon {
  run while not @trail.is_empty()

  await Window.wait_for(["pointercancel", "contextmenu", "keydown", "blur"])
  @trail = []
}
