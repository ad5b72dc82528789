// The puzzle that's open, its marks, and the moves that can be undone. Each move is saved before
// it's shown.
import router
import extra/undo { History }
import widgets/toasts
import ./catalog { Level, PuzzleId }
import ./grid { Cell }
import ./hinting
import ./places
import ./position { Position }
import ./progress { SavedMarks }
import ./saving { shared_save }

pub live save = shared_save(on.outside_change: catch_up())

pub var id =
  PuzzleId.parse(router.query("puzzle") else "") else places.latest(@save.progress.recent)

pub live puzzle = @id.puzzle()
pub live next_id = places.after(@save.progress.recent, @id)
var marks = @save.progress.saved_marks(@id, @puzzle.clues)
pub live position = @marks.position
pub live is_solved = @position.is_solved()

// The compass whose forces are showing.
pub var inspected: Cell? = none

// The marks belong to the open puzzle, and are those that a player would come back to.
tested claim @position.clues == @puzzle.clues
tested claim @marks == @save.progress.saved_marks(@id, @puzzle.clues)

var history = lasting_history(@marks)
pub live can_undo = @history.can_undo()
pub live can_redo = @history.can_redo()
pub live has_marks = @position != Position(@puzzle.clues)

// A Clear is the only move that can still be undone once a table has been left.
fn lasting_history(left: SavedMarks) -> History<SavedMarks> {
  var lasting = History<SavedMarks>.new()
  if left.cleared is some(cleared) { lasting.record(SavedMarks { position: cleared }) }
  lasting
}

pub fn open(chosen: PuzzleId) {
  (@id, @inspected) = (chosen, none)
  restore_marks()
}

// These two sync first, since a place that's out of date would replace another tab's.
pub fn open_level(level: Level) {
  @save.sync()
  open(places.latest_at(@save.progress.recent, level))
}

pub fn open_next() {
  @save.sync()
  open(@next_id else return)
}

// The address is always a link to the puzzle.
tested claim router.query("puzzle") == @id.slug()

task keep_address {
  restart on @id, router.query("puzzle")

  router.replace("?puzzle={@id.slug()}")
}

task remember_place {
  restart on @id

  current = @id
  @save.change(it => places.visit(edit it.recent, current))
  catch_up()
}

// Another tab may have made a move in the same puzzle.
fn catch_up() {
  if @save.progress.saved_marks(@id, @puzzle.clues) != @marks { restore_marks() }
}

fn restore_marks() {
  @marks = @save.progress.saved_marks(@id, @puzzle.clues)
  @history = lasting_history(@marks)
  hinting.close()
}

pub fn toggle_inspected(cell: Cell) {
  @inspected = if @inspected == cell { none } else { cell }
}

pub fn clear() {
  make_move(SavedMarks { position: Position(@puzzle.clues), cleared: @position })
}

pub fn undo_move() {
  var earlier = copy @marks
  if @history.undo(edit earlier) { save_and_show(earlier) }
}

pub fn redo_move() {
  var later = copy @marks
  if @history.redo(edit later) { save_and_show(later) }
}

pub fn move_to(next: Position) { make_move(SavedMarks { position: next }) }

fn make_move(next: SavedMarks) {
  if next.position == @position { return }
  @history.record(@marks)
  save_and_show(next)
}

// The save comes first, since it may be how this tab hears of another's move.
fn save_and_show(next: SavedMarks) {
  (played, seen) = (@id, @marks)
  if not @save.change(it => it.record(played, seen, next)) {
    restore_marks()
    toasts.show("Another tab has just changed this table, so your move wasn't made.")
    return
  }

  @marks = next
  hinting.close()

  // The filings get a clear table, except in a lesson, where the last pole completes a sum to
  // watch.
  if @is_solved and @id.level != :lesson { @inspected = none }
}
