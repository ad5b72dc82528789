// How far a hint has got. Each press of H takes it one stage further.
import ./game
import ./grid { Cell }
import ./hints { Hint, hint_for }
import ./mending { Mend, put_right }
import ./moves

// Following a step closes its hint, while putting a mistake right leaves a word on what was done.
// That isn't a toast, which would linger over the next puzzle, where it's untrue.
pub type Stage = closed | nudging(Hint) | revealed(Hint) | mended(Mend)

pub var stage = Stage.closed

pub live is_revealed = @stage is :revealed(_)

pub live hint: Hint? = match @stage {
  :nudging(shown) | :revealed(shown) => shown
  :closed | :mended(_) => none
}

// What's proved of a hint only holds for the puzzle and the marks that it was worked out from. So
// game.stet closes the hint whenever those change.
tested claim @hint is none or @hint == hint_for(game.puzzle, game.position)

pub fn advance() {
  if game.is_solved { return }
  match @stage {
    :closed | :mended(_) => @stage = :nudging(hint_for(game.puzzle, game.position) else return)
    :nudging(shown) => @stage = :revealed(shown)
    :revealed(:step(step)) => moves.mark([step.cell], step.piece)
    :revealed(:mistake(cell)) | :revealed(:wrong_note(cell)) => mend_mistake(cell)
  }
}

pub fn close() { @stage = :closed }

fn mend_mistake(cell: Cell) {
  var next = copy game.position
  mend = put_right(game.puzzle, edit next, cell)
  game.move_to(next)

  // The move is refused if another tab has just changed the table.
  if game.position == next { @stage = :mended(mend) }
}
