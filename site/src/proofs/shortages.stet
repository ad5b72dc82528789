// Lemmas about when the lines need more poles than there are, and when they don't.
import ../grid { Axis, Cell, Line }
import ../objections { Objection, Stock, are_needed, can_object }
import ../physics { Layout, Piece }
import ../position { Position }
import ../ways { is_fit }
import ./counting { gains_add_up, line_counts, lines_add_up, within_both }
import ./solutions { line_keeps_poles, solution_fits }

pub proof fn needs_are_affordable(
  needs: [Int],
  solution: Layout,
  axis: Axis,
  stock: Stock,
  pairs: Size,
) {
  require solution.exact_count(:north) == pairs, solution.exact_count(:south) == pairs
  require needs.size == solution.size()
  require every index, need in needs { need <= stock.used_by(solution.line_values(axis, index)) }
  claim needs.sum() <= stock.supply(pairs)

  (norths, souths) = (line_counts(solution, axis, :north), line_counts(solution, axis, :south))
  lines_add_up(solution, axis, :north)
  lines_add_up(solution, axis, :south)  // So each of those lists adds up to `pairs`.
  if stock == :norths { gains_add_up(needs, norths) }
  if stock == :souths { gains_add_up(needs, souths) }
  if stock == :both { within_both(needs, norths, souths) }
}

// A solution can afford what the other lines need, so it's the cell's own line that needs too many.
pub proof fn own_line_is_short(
  position: Position,
  solution: Layout,
  cell: Cell,
  piece: Piece,
  axis: Axis,
  stock: Stock,
  needs: [Int],
) {
  require position.leads_to(solution), position.layout.has(cell)
  require are_needed(needs, position, cell, piece, axis, stock)
  require needs.sum() > stock.supply(position.clues.pairs)

  spec own = cell.line(axis)
  claim needs[own.index] > stock.used_by(position.layout.along(own))

  line_keeps_poles(position, solution, own, :north)
  line_keeps_poles(position, solution, own, :south)
  if needs[own.index] <= stock.used_by(solution.along(own)) {
    prove every index, need in needs {
      need <= stock.used_by(solution.line_values(axis, index))
    } by {
      solution_fits(position, solution, Line { axis, index })
    }

    needs_are_affordable(needs, solution, axis, stock, position.clues.pairs)
  }
}

pub spec fn has_fit_with(position: Position, cell: Cell, piece: Piece, axis: Axis) -> Bool {
  opaque

  any way: List<Piece> {
    is_fit(position, cell.line(axis), way) and way.get(cell.place(axis)) == piece
  }
}

pub spec fn has_enough(
  position: Position,
  cell: Cell,
  piece: Piece,
  axis: Axis,
  stock: Stock,
) -> Bool {
  opaque

  every needs: List<Int> {
    if are_needed(needs, position, cell, piece, axis, stock) {
      needs.sum() <= stock.supply(position.clues.pairs)
    }
  }
}

pub proof fn no_objection_is_left(position: Position, cell: Cell, piece: Piece) {
  require position.layout.has(cell), position.is_open(cell), position.accepts(cell, piece)
  require every axis: Axis { has_fit_with(position, cell, piece, axis) }
  require every axis: Axis, stock: Stock {
    if position.is_solvable() { has_enough(position, cell, piece, axis, stock) }
  }

  claim if position.is_solvable() { not can_object(position, cell, piece) }

  prove every objection: Objection {
    if position.is_solvable() { not objection.is_true(position, cell, piece) }
  } by {
    match objection {
      :refused(_) => {}
      :conflict(axis, _) => { prove has_fit_with(position, cell, piece, axis) }
      :shortage(axis, stock, _) => {
        // No list of needs is too much for the supply.
        prove has_enough(position, cell, piece, axis, stock)
      }
    }
  }
}
