// Lemmas about a table with one more piece on it.
import ../argument { adds_another_pole, is_lacking }
import ../forces { Shortfall }
import ../grid { Axis, Cell, Line }
import ../physics { Layout, Piece, exact_force, exact_total }
import ../position { Position }
import ../ways { is_legal }
import ./solutions { line_is_legal }

// If a solution's pole doesn't make up what a needle lacks, the line has another that's unmarked.
pub proof fn rest_is_supplied(
  position: Position,
  solution: Layout,
  cell: Cell,
  missing: Shortfall,
) {
  require position.leads_to(solution), position.layout.has(cell), position.is_open(cell)
  require is_lacking(position.clues, position.layout, missing)
  require missing.needle.line(missing.axis) == cell.line(missing.axis)

  spec offset = missing.needle.place(missing.axis) - cell.place(missing.axis)
  claim missing.is_made_up_by(exact_force(solution.size(), solution.at(cell), offset))
    or adds_another_pole(position, solution, cell, missing.axis)

  (axis, line) = (missing.axis, cell.line(missing.axis))
  if not adds_another_pole(position, solution, cell, axis) {
    (marked, hidden) = (position.layout.along(line), solution.along(line))
    prove every place in 0..marked.size {
      place == cell.place(axis) or marked[place] == hidden[place]
    } by {
      only_open_poles_differ(position, solution, line.cell(place))
    }

    one_piece_adds_its_force(marked, hidden, cell.place(axis), missing.needle.place(axis))
  }
}

proof fn only_open_poles_differ(position: Position, solution: Layout, cell: Cell) {
  require position.leads_to(solution), solution.has(cell)
  claim position.layout.at(cell) == solution.at(cell)
    or (position.is_open(cell) and solution.at(cell) != :blank)
}

proof fn one_piece_adds_its_force(before: [Piece], after: [Piece], from: Int, to: Int) {
  require before.size == after.size, 0 <= from < before.size, before[from] == :blank
  require every place in 0..before.size { place == from or before[place] == after[place] }
  claim exact_total(after, to)
    == exact_total(before, to) + exact_force(after.size, after[from], to - from)
}

pub proof fn blank_changes_nothing(position: Position, cell: Cell, axis: Axis) {
  require position.layout.has(cell), position.is_open(cell)
  claim identical(
    position.layout.replacing(cell, :blank).along(cell.line(axis)),
    position.layout.along(cell.line(axis)),
  )
}

// After a legal mark, it's legal to leave the rest of any line blank.
pub proof fn blanks_finish_a_line(position: Position, cell: Cell, piece: Piece, line: Line) {
  require position.layout.has(cell), position.is_open(cell), position.accepts(cell, piece)
  require 0 <= line.index < position.layout.size()
  claim is_legal(position, line, position.layout.replacing(cell, piece).along(line))

  line_is_legal(position, position.layout.replacing(cell, piece), line)
}
