// The game that's being played, and the moves that a player can make in it.
import router
import extra/undo { History }
import widgets/toasts
import ./catalog { Level, PuzzleId }
import ./grid { Cell }
import ./hinting
import ./physics { Piece, Pole }
import ./position { Position }
import ./progress { Tabletop }
import ./ruling_out { ruled_out_by }
import ./saving { shared_save }
import ./wording { describe_refusal }

pub live save = shared_save(on.outside_change: catch_up())
pub live progress = @save.progress

pub var id = PuzzleId.parse(router.query("puzzle") else "") else @progress.latest()
pub live puzzle = @id.puzzle()
pub live next_id = @progress.after(@id)
var tabletop = @progress.tabletop(@id, @puzzle.clues)
pub live position = @tabletop.position
pub live is_solved = @position.is_solved()

// What a click on a cell puts there. The pencil turns a pole into a note that rules it out.
pub var tool = Piece.north
pub var is_pencil_on = false

// The compass whose forces are showing.
pub var inspected: Cell? = none
pub live can_rule_out = @inspected is not none and not @is_solved

// The cell where a mark has just been refused.
pub var refused: Cell? = none

// The marks belong to the open puzzle, and are those that a player would come back to.
tested claim @position.clues == @puzzle.clues
tested claim @tabletop == @progress.tabletop(@id, @puzzle.clues)

var history = lasting_history(@tabletop)
pub live can_undo = @history.can_undo()
pub live can_redo = @history.can_redo()
pub live has_marks = @position != Position(@puzzle.clues)

// A Clear is the only move that can still be undone once a table has been left.
fn lasting_history(left: Tabletop) -> History<Tabletop> {
  var moves = History<Tabletop>.new()
  if left.cleared is some(marks) { moves.record(Tabletop { position: marks }) }
  moves
}

pub fn open(chosen: PuzzleId) {
  (@id, @inspected) = (chosen, none)
  restore_marks()
}

// These two sync first, since a place that's out of date would replace another tab's.
pub fn open_level(level: Level) {
  @save.sync()
  open(@progress.latest_at(level))
}

pub fn open_next() {
  @save.sync()
  open(@next_id else return)
}

// The address is always a link to the puzzle.
tested claim router.query("puzzle") == @id.slug()

task keep_address {
  restart on @id, router.query("puzzle")

  router.replace("?puzzle={@id.slug()}")
}

task remember_place {
  restart on @id

  current = @id
  @save.change(it => it.visit(current))
  catch_up()
}

// Another tab may have made a move in the same puzzle.
fn catch_up() {
  if @progress.tabletop(@id, @puzzle.clues) != @tabletop { restore_marks() }
}

fn restore_marks() {
  @tabletop = @progress.tabletop(@id, @puzzle.clues)
  @history = lasting_history(@tabletop)
  hinting.close()
}

pub fn pick_up(piece: Piece) { @tool = piece }

pub fn switch_pencil() { @is_pencil_on = not @is_pencil_on }

// The note that a piece stands for, if it does just now.
pub fn note_for(piece: Piece) -> Pole? {
  if @is_pencil_on { Pole.of(piece) } else { none }
}

pub fn press(cell: Cell) {
  if @position.clues.has_compass(cell) {
    @inspected = if @inspected == cell { none } else { cell }
  } else {
    toggle(cell, @tool)
  }
}

// Marks or pencils a cell, or takes that back if it's there already.
pub fn toggle(cell: Cell, piece: Piece) {
  if note_for(piece) is some(pole) and not @position.clues.has_compass(cell) {
    toggle_note(cell, pole)
  } else {
    mark([cell], if @position.mark(cell) == piece { none } else { piece })
  }
}

fn toggle_note(cell: Cell, pole: Pole) {
  if @is_solved { return }
  var next = copy @position
  if next.toggle_note(cell, pole) {
    move_to(next)
  } else {
    refuse(cell, "Take that pole back first.")
  }
}

// Adds a note to those of the cells that have no mark, as one move.
pub fn add_notes(cells: [Cell], pole: Pole) {
  if @is_solved { return }
  var next = copy @position
  for cell in cells { next.add_note(cell, pole) }

  move_to(next)
}

// Marks some cells as one move, or else tells the player why the rules forbid it.
pub fn mark(cells: [Cell], piece: Piece?) {
  if @is_solved { return }
  var next = copy @position
  for cell in cells {
    next.set(cell, piece) catch refusal {
      refuse(cell, describe_refusal(refusal, piece else :blank))
      return
    }
  }

  move_to(next)
}

pub fn rule_out() {
  if @is_solved { return }
  needle = @inspected else return
  match ruled_out_by(@position, needle) {
    none =>
      refuse(needle, "Your marks and notes leave no way to satisfy the needle at {needle.name()}.")
    some(next) if next == @position =>
      toasts.show("The needle at {needle.name()} rules out nothing more.")
    some(next) => move_to(next)
  }
}

action refuse(cell: Cell, reason: Text) {
  restart if running

  toasts.show(reason)
  @refused = cell
  await sleep(600ms)
  @refused = none
}

pub fn start_over() {
  make_move(Tabletop { position: Position(@puzzle.clues), cleared: @position })
}

pub fn undo_move() {
  var earlier = copy @tabletop
  if @history.undo(edit earlier) { save_and_show(earlier) }
}

pub fn redo_move() {
  var later = copy @tabletop
  if @history.redo(edit later) { save_and_show(later) }
}

pub fn move_to(next: Position) { make_move(Tabletop { position: next }) }

fn make_move(next: Tabletop) {
  if next.position == @position { return }
  @history.record(@tabletop)
  save_and_show(next)
}

// The save comes first, since it may be how this tab hears of another's move.
fn save_and_show(next: Tabletop) {
  (played, seen) = (@id, @tabletop)
  if not @save.change(it => it.record(played, seen, next)) {
    restore_marks()
    toasts.show("Another tab has just changed this table, so your move wasn't made.")
    return
  }

  @tabletop = next
  hinting.close()

  // The filings get a clear table, except in a lesson, where the last pole completes a sum to
  // watch.
  if @is_solved and @id.level != :lesson { @inspected = none }
}
