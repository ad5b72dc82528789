// The sheet of squared paper that a puzzle is played on.
import ./compass { Compass }
import ./grid { Axis, Cell, Line }
import ./game
import ./physics { reading }
import ./token { Token }
import ./wording { describe_needle, noun }

pub view Board() {
  <div class="paper" style.--size="{game.position.clues.size()}">
    for axis in Axis.all {
      <div class="labels labels-{axis.name}" aria-hidden="true">
        for index in 0..game.position.clues.size() { <span>{Line { axis, index }.label()}</span> }
      </div>
    }
    <div class="cells" role="group" aria-label="Tabletop">
      for cell in game.position.layout.cells() key cell.name() {
        <Square cell={cell}/>
      }
    </div>
  </div>
}

view Square(cell: Cell) {
  <button
    class="plain cell"
    id="cell-{cell.name()}"
    aria-label="{cell.name()}, {describe(cell)}"
    on.click={game.toggle(cell, game.tool)}
  >
    if game.position.clues.needles.at(cell) is some(needle) {
      <Compass needle={needle} marked={reading(game.position.layout, cell)}/>
    } else if game.position.mark(cell) is some(piece) {
      <Token piece={piece}/>
    }
  </button>
}

fn describe(cell: Cell) -> Text {
  if game.position.clues.needles.at(cell) is some(needle) {
    verdict = if game.position.explains(cell) { ", and your poles agree" } else { "" }
    return "needle {describe_needle(needle)}{verdict}"
  }

  noun(game.position.mark(cell) else return "open")
}
