// The sheet of squared paper that a puzzle is played on.
import ./compass { Compass }
import ./grid { Axis, Cell, Line }
import ./position { Position }
import ./wording { describe_needle }

pub view Board(position: Position) {
  <div class="paper" style.--size="{position.clues.size()}">
    for axis in Axis.all {
      <div class="labels labels-{axis.name}" aria-hidden="true">
        for index in 0..position.clues.size() { <span>{Line { axis, index }.label()}</span> }
      </div>
    }
    <div class="cells" role="group" aria-label="Tabletop">
      for cell in position.layout.cells() key cell.name() {
        <Square position={position} cell={cell}/>
      }
    </div>
  </div>
}

view Square(position: Position, cell: Cell) {
  if position.clues.needles.at(cell) is some(needle) {
    <button
      class="plain cell"
      id="cell-{cell.name()}"
      aria-label="{cell.name()}, needle {describe_needle(needle)}"
    >
      <Compass needle={needle}/>
    </button>
  } else {
    <button class="plain cell" id="cell-{cell.name()}" aria-label="{cell.name()}, open"></button>
  }
}
