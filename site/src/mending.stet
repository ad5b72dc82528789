// Puts a wrong mark or note right.
import ./grid { Cell }
import ./physics { Piece }
import ./position { Position }
import ./proofs/counting { has_more_poles }
import ./puzzle { Puzzle }

// What a cell really holds, and the wrong poles that were taken back to make room for that.
pub data Mend { cell: Cell, piece: Piece, taken_back: List<Cell> }

// Other wrong poles may stand beside the right one, or use up its kind. No position may break those
// rules, so they have to go first.
pub fn put_right(puzzle: Puzzle, edit position: Position, cell: Cell) -> Mend {
  require position.clues == puzzle.clues
  require position.clues.needles.has(cell), not position.clues.has_compass(cell)
  claim never panics
  claim terminates
  claim result.cell == cell and result.piece == puzzle.solution.at(cell)
  claim identical(position.clues, old position.clues)
  claim position.mark(cell) == puzzle.solution.at(cell)
  claim only_takes_back(old position, position, result.taken_back, cell)

  // A pole goes only if it's wrong, and in the way.
  claim if (old position).accepts(cell, result.piece) { result.taken_back.is_empty() }
  claim every other in result.taken_back {
    is_misplaced(puzzle, old position, other, result.piece)
      and (cell.shares_side(other) or result.taken_back.size == 1)
  }

  // Whatever else happens, the player loses no right mark, and gains no wrong one.
  claim every other: Cell {
    if position.layout.has(other)
        and (old position).layout.has(other)
        and puzzle.solution.has(other) {
      spec truth = puzzle.solution.at(other)
      (if (old position).mark(other) == truth { position.mark(other) == truth })
        and (position.is_open(other)
          or position.mark(other) == truth
          or position.mark(other) == (old position).mark(other))
    }
  }

  spec start = position
  piece = puzzle.solution.at(cell)
  var taken_back = List<Cell>()
  while position.refusal(cell, piece) is some(refusal) {
    invariant only_takes_back(start, position, taken_back, cell)
    invariant position.mark(cell) == start.mark(cell)
    invariant position.layout.exact_count(piece)
      == start.layout.exact_count(piece) - taken_back.size
    invariant if start.accepts(cell, piece) { taken_back.is_empty() and identical(position, start) }
    invariant every other in taken_back { is_misplaced(puzzle, start, other, piece) }
    invariant (every other in taken_back { cell.shares_side(other) })
      or (taken_back.size == 1 and position.accepts(cell, piece))
    decreases position.layout.exact_count(piece)

    obstacle = match refusal {
      :beside(other) => other
      :none_left => first_misplaced(puzzle, position, piece) else {
        proof has_more_poles(position.layout, puzzle.solution, cell)
        panic("if all of them were right, there'd be one left")
      }
      :compass => panic("the cell has no compass")
    }

    position.set(obstacle, none) catch _ { panic("a pole can always be taken back") }
    taken_back.push(obstacle)
  }

  position.set(cell, piece) catch _ { panic("nothing is in the way") }
  Mend { cell, piece, taken_back }
}

// Whether the listed cells have been emptied, and all the rest but one are as they were.
spec fn only_takes_back(before: Position, after: Position, emptied: [Cell], except: Cell) -> Bool {
  identical(after.clues, before.clues) and every cell: Cell {
    if before.layout.has(cell) and cell != except {
      if emptied.has(cell) {
        after.is_open(cell) and after.note(cell) is none
      } else {
        after.mark(cell) == before.mark(cell) and after.note(cell) == before.note(cell)
      }
    }
  }
}

spec fn is_misplaced(puzzle: Puzzle, position: Position, cell: Cell, pole: Piece) -> Bool {
  pole != :blank
    and position.layout.has(cell)
    and puzzle.solution.has(cell)
    and position.mark(cell) == pole
    and puzzle.solution.at(cell) != pole
}

fn first_misplaced(puzzle: Puzzle, position: Position, pole: Piece) -> Cell? {
  require position.clues == puzzle.clues

  position.layout.cells()
    .first_where(cell => position.layout.at(cell) == pole and puzzle.solution.at(cell) != pole)
}
