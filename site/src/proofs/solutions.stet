// Lemmas about a solution that keeps the marks made so far.
import ../clues { like_poles_are_apart }
import ../grid { Axis, Cell, Line }
import ../physics { Layout, Piece }
import ../position { Position }
import ./counting { added_poles_count, gains_add_up, line_counts, lines_add_up }

proof fn pole_is_kept(position: Position, solution: Layout, cell: Cell) {
  require position.leads_to(solution), solution.has(cell)
  claim position.layout.at(cell) == :blank or solution.at(cell) == position.layout.at(cell)
}

proof fn line_keeps_poles(position: Position, solution: Layout, line: Line, pole: Piece) {
  require position.leads_to(solution), 0 <= line.index < solution.size(), pole != :blank

  spec marked = position.layout.line_values(line.axis, line.index)
  spec hidden = solution.line_values(line.axis, line.index)
  claim every place in 0..solution.size() { marked[place] != pole or hidden[place] == pole }

  claim marked.count(piece => piece == pole) <= hidden.count(piece => piece == pole)

  prove every place in 0..solution.size() { marked[place] != pole or hidden[place] == pole } by {
    pole_is_kept(position, solution, line.cell(place))
  }

  added_poles_count(marked, hidden, pole)
}

// A line can't gain more poles than are left to place.
pub proof fn gain_is_limited(position: Position, solution: Layout, line: Line, pole: Piece) {
  require position.leads_to(solution), 0 <= line.index < solution.size(), pole != :blank

  spec marked = line_counts(position.layout, line.axis, pole)
  spec hidden = line_counts(solution, line.axis, pole)
  claim hidden[line.index] - marked[line.index]
    <= position.clues.pairs - position.layout.exact_count(pole)

  // The poles that are left to place are the difference between these two sums.
  lines_add_up(position.layout, line.axis, pole)
  lines_add_up(solution, line.axis, pole)
  prove every index in 0..solution.size() { marked[index] <= hidden[index] } by {
    line_keeps_poles(position, solution, Line { ..line, index }, pole)
  }

  gains_add_up(marked, hidden)
}

pub proof fn is_never_refused(position: Position, solution: Layout, cell: Cell) {
  require position.leads_to(solution), solution.has(cell), position.is_open(cell)
  claim position.accepts(cell, solution.at(cell))

  pole = solution.at(cell)
  if pole != :blank {
    gain_is_limited(position, solution, cell.line(:across), pole)
    line_keeps_poles(position, solution, cell.line(:across), pole)
    added_poles_count(position.layout.rows[cell.row], solution.rows[cell.row], pole)
  }
}

// Each piece in a solution's line passes the tests that are made as a way is lengthened.
pub proof fn fits_after_prefix(position: Position, solution: Layout, line: Line, place: Int) {
  require position.leads_to(solution),
    0 <= line.index < solution.size(),
    0 <= place < solution.size()

  spec hidden = solution.line_values(line.axis, line.index)
  spec pole = hidden[place]
  claim hidden[..place + 1] == hidden[..place] + [pole]
  claim pole == :blank or hidden[..place].last() != pole
  claim pole == :blank
    or hidden[..place].count(piece => piece == pole) < most_possible(position, line, pole)

  if pole != :blank {
    gain_is_limited(position, solution, line, pole)
    if place > 0 {
      neighbors_differ(solution, line.cell(place), line.cell(place - 1))
    }
  }
}

proof fn neighbors_differ(layout: Layout, a: Cell, b: Cell) {
  require like_poles_are_apart(layout), layout.has(a), layout.has(b), a.shares_side(b)
  claim layout.at(a) == :blank or layout.at(a) != layout.at(b)
}

spec fn most_possible(position: Position, line: Line, pole: Piece) -> Int {
  require 0 <= line.index < position.layout.size()

  marked = position.layout.line_values(line.axis, line.index).count(piece => piece == pole)
  marked + position.clues.pairs - position.layout.exact_count(pole)
}
