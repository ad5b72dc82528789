// Playing by keyboard.
import widgets/shortcuts { Command, Listener }
import ./game
import ./grid { Cell }
import ./hinting
import ./moves
import ./physics { Piece }

pub type Action = place(Piece) | erase | pencil | rule_out | hint | undo | redo

pub const commands: List<Command<Action>> = [
  Command { id: Action.place(:north), label: "North pole", keys: "n" },
  Command { id: Action.place(:south), label: "South pole", keys: "s" },
  Command { id: Action.place(:blank), label: "Blank", keys: "x" },
  Command { id: Action.erase, label: "Erase", keys: "backspace" },
  Command { id: Action.pencil, label: "Pencil", keys: "p" },
  Command { id: Action.rule_out, label: "Rule out", keys: "r" },
  Command { id: Action.hint, label: "Hint", keys: "h" },
  Command { id: Action.undo, label: "Undo", keys: "mod+z" },
  Command { id: Action.redo, label: "Redo", keys: "mod+shift+z" },
]

var listener = Listener()
var last_focused = Cell { row: 0, column: 0 }

// The cell that keys act on. It starts over if a smaller table has been opened.
pub live cursor = if game.position.layout.has(@last_focused) {
  @last_focused
} else {
  Cell { row: 0, column: 0 }
}

pub fn follow_focus(cell: Cell) { @last_focused = cell }

pub fn run_shortcut(event: KeyEvent) {
  action = @listener.press(event, commands) else return

  // Holding H down would otherwise give the whole puzzle away.
  if event.repeat and action != :undo and action != :redo { return }
  match action {
    :place(piece) => {
      focus(@cursor)
      moves.toggle(@cursor, piece)
    }
    :erase => {
      focus(@cursor)
      moves.mark([@cursor], none)
    }
    :pencil => moves.switch_pencil()
    :rule_out => moves.rule_out()
    :hint => hinting.advance()
    :undo => game.undo_move()
    :redo => game.redo_move()
  }
}

pub fn move_cursor(event: KeyEvent) {
  if event.alt or event.ctrl or event.meta { return }
  (down, across) = offset(event.key) else return
  event.prevent_default()
  next = Cell { row: @cursor.row + down, column: @cursor.column + across }
  if game.position.layout.has(next) { focus(next) }
}

table offset(key: Str) -> (Int, Int)? {
  "ArrowUp"    => (-1, 0)
  "ArrowDown"  => (1, 0)
  "ArrowLeft"  => (0, -1)
  "ArrowRight" => (0, 1)
  else         => none
}

pub fn focus(cell: Cell) {
  @last_focused = cell
  Window.focus("cell-{cell.name()}")
}
