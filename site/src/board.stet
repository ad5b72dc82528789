// The sheet of squared paper that a puzzle is played on.
import ./compass { Compass }
import ./grid { Axis, Cell, Line }
import ./filings { Filings }
import ./forces { Force, shared_axis }
import ./game
import ./hinting
import ./keys
import ./moves
import ./physics { Pole, opposite, reading }
import ./sweep
import ./token { Note, Token }
import ./tray { Sample }
import ./wording { arrow, describe_needle, describe_note, noun }

pub view Board() {
  <div class="paper">
    for axis in Axis.all {
      <div class="labels labels-{axis.name}" aria-hidden="true">
        for index in 0..game.position.clues.size() { <span>{Line { axis, index }.label()}</span> }
      </div>
    }
    <div
      class="cells"
      role="group"
      aria-label="Tabletop"
      class.solved={game.is_solved}
      on.keydown={keys.move_cursor(event)}
      on.pointerleave={sweep.leave_table()}
    >
      if game.is_solved { <Filings layout={game.position.layout}/> }
      for cell in game.position.layout.cells() key cell.name() {
        <Square cell={cell}/>
      }
    </div>
  </div>
}

view Square(cell: Cell) {
  <button
    class="plain cell"
    id="cell-{cell.name()}"
    aria-label="{cell.name()}, {describe(cell)}"
    class.inspected={game.inspected == cell}
    class.cited={hinting.hint is some(:step(step)) and step.needles().has(cell)}
    class.hinted={hinting.is_revealed and hinting.hint?.cell() == cell}
    class.refused={moves.refused == cell}
    tabindex={if keys.cursor == cell { 0 } else { -1 }}
    on.focus={keys.follow_focus(cell)}
    on.pointerdown={sweep.begin(cell, event)}
    on.pointerenter={sweep.enter(cell)}
    on.click={sweep.click(cell, event)}
    on.contextmenu.prevent={moves.toggle(cell, :blank)}
  >
    if game.position.clues.needles.at(cell) is some(needle) {
      <Compass needle={needle} marked={reading(game.position.layout, cell)}/>
    } else if game.position.mark(cell) is some(piece) {
      <Token piece={piece}/>
    } else if sweep.swept.has(cell) {
      <Swept cell={cell}/>
    } else if shown_note(cell) is some(pole) {
      <Note pole={pole}/>
    } else if not game.is_solved {
      <span class="preview"><Sample piece={moves.tool}/></span>
    }
    if game.inspected is some(needle) and shared_axis(cell, needle) is some(axis) {
      <Strength cell={cell} needle={needle} axis={axis}/>
    }
  </button>
}

// What the cell will hold if the mouse is let go now.
view Swept(cell: Cell) {
  if sweep.note is some(pole) and game.position.note(cell) != opposite(pole) {
    <Note pole={pole}/>
  } else {
    <Token piece={:blank}/>
  }
}

// How hard a pole in this cell acts on the needle, or would if there were one.
view Strength(cell: Cell, needle: Cell, axis: Axis) {
  (size, piece) = (game.position.clues.size(), game.position.layout.at(cell))
  amount = Force(size, if piece == :blank { :north } else { piece }, cell, needle, axis).amount

  <span class="strength" class.acting={piece != :blank}>
    "{amount.abs()}"
    if piece != :blank { {arrow(axis, amount)} }
  </span>
}

fn shown_note(cell: Cell) -> Pole? {
  if game.is_solved { none } else { game.position.note(cell) }
}

fn describe(cell: Cell) -> Text {
  if game.position.clues.needles.at(cell) is some(needle) {
    verdict = if game.position.explains(cell) { ", and your poles agree" } else { "" }
    return "needle {describe_needle(needle)}{verdict}"
  }

  if shown_note(cell) is some(pole) { return describe_note(pole) }
  noun(game.position.mark(cell) else return "open")
}
