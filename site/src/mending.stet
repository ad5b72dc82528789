// Puts a wrong mark or note right.
import ./grid { Cell }
import ./physics { Piece }
import ./position { Position }
import ./puzzle { Puzzle }

// What a cell really holds, and the wrong poles that were taken back to make room for that.
pub data Mend { cell: Cell, piece: Piece, taken_back: List<Cell> }

// Other wrong poles may stand beside the right one, or use up its kind. No position may break those
// rules, so they have to go first.
pub fn put_right(puzzle: Puzzle, edit position: Position, cell: Cell) -> Mend {
  require position.clues == puzzle.clues
  require position.clues.needles.has(cell), not position.clues.has_compass(cell)

  piece = puzzle.solution.at(cell)
  var taken_back = List<Cell>()
  while position.refusal(cell, piece) is some(refusal) {
    obstacle = match refusal {
      :beside(other) => other
      :none_left => first_misplaced(puzzle, position, piece) else panic("one of them is wrong")
      :compass => panic("the cell has no compass")
    }

    position.set(obstacle, none) catch _ { panic("a pole can always be taken back") }
    taken_back.push(obstacle)
  }

  position.set(cell, piece) catch _ { panic("nothing is in the way") }
  Mend { cell, piece, taken_back }
}

fn first_misplaced(puzzle: Puzzle, position: Position, pole: Piece) -> Cell? {
  require position.clues == puzzle.clues

  position.layout.cells()
    .first_where(cell => position.layout.at(cell) == pole and puzzle.solution.at(cell) != pole)
}
