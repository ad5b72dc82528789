// The piece and the pencil that the player holds, and the moves that mark or pencil cells.
import widgets/toasts
import ./game
import ./grid { Cell }
import ./physics { Piece, Pole }
import ./ruling_out { ruled_out_by }
import ./wording { describe_refusal }

// What a click on a cell puts there. The pencil turns a pole into a note that rules it out.
pub var tool = Piece.north
pub var is_pencil_on = false

// The cell where a mark has just been refused.
pub var refused: Cell? = none

pub live can_rule_out = game.inspected is not none and not game.is_solved

pub fn pick_up(piece: Piece) { @tool = piece }

pub fn switch_pencil() { @is_pencil_on = not @is_pencil_on }

// The note that a piece stands for, if it does just now.
pub fn note_for(piece: Piece) -> Pole? {
  if @is_pencil_on { Pole.of(piece) } else { none }
}

pub fn press(cell: Cell) {
  if game.position.clues.has_compass(cell) {
    game.toggle_inspected(cell)
  } else {
    toggle(cell, @tool)
  }
}

// Marks or pencils a cell, or takes that back if it's there already.
pub fn toggle(cell: Cell, piece: Piece) {
  if note_for(piece) is some(pole) and not game.position.clues.has_compass(cell) {
    toggle_note(cell, pole)
  } else {
    mark([cell], if game.position.mark(cell) == piece { none } else { piece })
  }
}

fn toggle_note(cell: Cell, pole: Pole) {
  if game.is_solved { return }
  var next = copy game.position
  if next.toggle_note(cell, pole) {
    game.move_to(next)
  } else {
    refuse(cell, "Take that pole back first.")
  }
}

// Adds a note to those of the cells that have no mark, as one move.
pub fn add_notes(cells: [Cell], pole: Pole) {
  if game.is_solved { return }
  var next = copy game.position
  for cell in cells { next.add_note(cell, pole) }

  game.move_to(next)
}

// Marks some cells as one move, or else tells the player why the rules forbid it.
pub fn mark(cells: [Cell], piece: Piece?) {
  if game.is_solved { return }
  var next = copy game.position
  for cell in cells {
    next.set(cell, piece) catch refusal {
      refuse(cell, describe_refusal(refusal, piece else :blank))
      return
    }
  }

  game.move_to(next)
}

pub fn rule_out() {
  if game.is_solved { return }
  needle = game.inspected else return
  match ruled_out_by(game.position, needle) {
    none =>
      refuse(needle, "Your marks and notes leave no way to satisfy the needle at {needle.name()}.")
    some(next) if next == game.position =>
      toasts.show("The needle at {needle.name()} rules out nothing more.")
    some(next) => game.move_to(next)
  }
}

action refuse(cell: Cell, reason: Text) {
  restart if running

  toasts.show(reason)
  @refused = cell
  await sleep(600ms)
  @refused = none
}
