// Why there's always a hint. More marks never spoil an objection, so a player who's stuck must have
// made every step that the solver made from an empty table, and those steps find every pole.
import ../grid { Cell, Line }
import ../objections { Deduction, Objection, can_object, is_settled, is_stuck }
import ../physics { Layout, Piece }
import ../position { Position }
import ../puzzle { Puzzle, has_same_pieces }
import ../ways { is_fit, is_legal }
import ./solutions { gain_is_limited, is_never_refused, line_keeps_poles }

// Whether each earlier mark is on the later table too, or is the only one that its cell would take.
pub spec fn has_caught_up(later: Position, earlier: Position) -> Bool {
  identical(later.clues, earlier.clues) and every cell: Cell, piece: Piece {
    if later.may_hold(cell, piece) and earlier.mark(cell) is some(marked) { piece == marked }
  }
}

proof fn choices_shrink(earlier: Position, later: Position, cell: Cell, piece: Piece) {
  require has_caught_up(later, earlier), later.may_hold(cell, piece)
  claim earlier.may_hold(cell, piece)

  if earlier.is_open(cell) and piece != :blank {
    is_never_refused(earlier, later.layout, cell)
    gain_is_limited(earlier, later.layout, cell.line(:across), piece)
    line_keeps_poles(earlier, later.layout, cell.line(:across), piece)
  }
}

proof fn ways_shrink(earlier: Position, later: Position, line: Line, way: List<Piece>) {
  require has_caught_up(later, earlier)
  claim if is_legal(later, line, way) { is_legal(earlier, line, way) }
  claim if is_fit(later, line, way) { is_fit(earlier, line, way) }

  if is_legal(later, line, way) {
    gain_is_limited(earlier, later.layout, line, :north)
    gain_is_limited(earlier, later.layout, line, :south)
    prove every place in 0..way.size { earlier.may_hold(line.cell(place), way[place]) } by {
      choices_shrink(earlier, later, line.cell(place), way[place])
    }
  }
}

proof fn objection_lasts(
  earlier: Position,
  later: Position,
  cell: Cell,
  piece: Piece,
  objection: Objection,
) {
  require has_caught_up(later, earlier), later.may_hold(cell, piece), later.is_open(cell)
  require earlier.is_open(cell), objection.is_true(earlier, cell, piece)
  claim can_object(later, cell, piece)

  choices_shrink(earlier, later, cell, piece)
  prove every line: Line, way: List<Piece> {
    if is_legal(later, line, way) { is_legal(earlier, line, way) }
  } by {
    ways_shrink(earlier, later, line, way)
  }

  prove every line: Line, way: List<Piece> {
    if is_fit(later, line, way) { is_fit(earlier, line, way) }
  }
}

pub proof fn step_was_made(earlier: Position, later: Position, deduction: Deduction, piece: Piece) {
  require has_caught_up(later, earlier), is_stuck(later), deduction.is_true(earlier)
  require later.is_open(deduction.cell), later.may_hold(deduction.cell, piece)
  claim piece == deduction.piece

  cell = deduction.cell
  prove every (other, objection) in deduction.objections { can_object(later, cell, other) } by {
    if later.may_hold(cell, other) { objection_lasts(earlier, later, cell, other, objection) }
  }

  // A stuck player has no choice left in a cell that's settled.
  prove is_settled(later, cell, deduction.piece)
}

pub proof fn stuck_only_at_the_end(puzzle: Puzzle, player: Position) {
  require player.clues == puzzle.clues, player.is_solvable(), is_stuck(player)
  claim identical(player.layout, puzzle.solution)

  prove every row in 0..player.layout.size() {
    player.layout.rows[row] == puzzle.solution.rows[row]
  } by {
    has_same_row(player.layout, puzzle.solution, row)
  }
}

proof fn has_same_row(a: Layout, b: Layout, row: Int) {
  require has_same_pieces(a, b), 0 <= row < a.size()
  claim a.rows[row] == b.rows[row]

  prove every column in 0..a.size() { a.rows[row][column] == b.rows[row][column] } by {
    has_same_piece(a, b, Cell { row, column })
  }
}

proof fn has_same_piece(a: Layout, b: Layout, cell: Cell) {
  require has_same_pieces(a, b), a.has(cell)
  claim a.at(cell) == b.at(cell)
}
