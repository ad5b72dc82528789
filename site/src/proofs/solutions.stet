// Lemmas about a solution, or any other layout, that keeps the marks made so far.
import ../clues { like_poles_are_apart }
import ../grid { Cell, Line }
import ../physics { Layout, Piece }
import ../position { Position }
import ../ways { is_fit, is_legal }
import ./counting { added_poles_count, gains_add_up, line_counts, lines_add_up }

// Whether a layout has all the marked poles, and breaks no rule about where poles may stand.
pub spec fn builds_on(later: Layout, position: Position) -> Bool {
  position.clues.allows(later)
    and later.exact_count(:north) <= position.clues.pairs
    and later.exact_count(:south) <= position.clues.pairs
    and every cell: Cell {
      if later.has(cell) and position.layout.at(cell) != :blank {
        later.at(cell) == position.layout.at(cell)
      }
    }
}

proof fn pole_is_kept(position: Position, later: Layout, cell: Cell) {
  require builds_on(later, position), later.has(cell)
  claim position.layout.at(cell) == :blank or later.at(cell) == position.layout.at(cell)
}

pub proof fn line_keeps_poles(position: Position, later: Layout, line: Line, pole: Piece) {
  require builds_on(later, position), 0 <= line.index < later.size(), pole != :blank

  spec marked = position.layout.line_values(line.axis, line.index)
  spec hidden = later.line_values(line.axis, line.index)
  claim every place in 0..later.size() { marked[place] != pole or hidden[place] == pole }

  claim marked.count(piece => piece == pole) <= hidden.count(piece => piece == pole)

  prove every place in 0..later.size() { marked[place] != pole or hidden[place] == pole } by {
    pole_is_kept(position, later, line.cell(place))
  }

  added_poles_count(marked, hidden, pole)
}

// A line can't gain more poles than the whole table does.
pub proof fn gain_is_limited(position: Position, later: Layout, line: Line, pole: Piece) {
  require builds_on(later, position), 0 <= line.index < later.size(), pole != :blank

  spec marked = line_counts(position.layout, line.axis, pole)
  spec hidden = line_counts(later, line.axis, pole)
  claim hidden[line.index] - marked[line.index]
    <= later.exact_count(pole) - position.layout.exact_count(pole)

  // The whole table's gain is the difference between these two sums.
  lines_add_up(position.layout, line.axis, pole)
  lines_add_up(later, line.axis, pole)
  prove every index in 0..later.size() { marked[index] <= hidden[index] } by {
    line_keeps_poles(position, later, Line { ..line, index }, pole)
  }

  gains_add_up(marked, hidden)
}

pub proof fn is_never_refused(position: Position, later: Layout, cell: Cell) {
  require builds_on(later, position), later.has(cell), position.is_open(cell)
  claim position.accepts(cell, later.at(cell))

  pole = later.at(cell)
  if pole != :blank {
    gain_is_limited(position, later, cell.line(:across), pole)
    line_keeps_poles(position, later, cell.line(:across), pole)
    added_poles_count(position.layout.rows[cell.row], later.rows[cell.row], pole)
  }
}

pub proof fn solution_fits(position: Position, solution: Layout, line: Line) {
  require position.leads_to(solution), 0 <= line.index < solution.size()
  claim is_fit(position, line, solution.line_values(line.axis, line.index))

  line_is_legal(position, solution, line)
}

pub proof fn line_is_legal(position: Position, later: Layout, line: Line) {
  require builds_on(later, position), 0 <= line.index < later.size()
  require every cell: Cell {
    if later.has(cell) and position.mark(cell) is some(piece) { later.at(cell) == piece }
  }

  spec way = later.line_values(line.axis, line.index)
  claim is_legal(position, line, way)

  gain_is_limited(position, later, line, :north)
  gain_is_limited(position, later, line, :south)
  prove every place in 0..way.size { position.may_hold(line.cell(place), way[place]) } by {
    if position.is_open(line.cell(place)) { is_never_refused(position, later, line.cell(place)) }
  }

  prove every place in 1..way.size { way[place] == :blank or way[place] != way[place - 1] } by {
    neighbors_differ(later, line.cell(place), line.cell(place - 1))
  }
}

proof fn neighbors_differ(layout: Layout, a: Cell, b: Cell) {
  require like_poles_are_apart(layout), layout.has(a), layout.has(b), a.shares_side(b)
  claim layout.at(a) == :blank or layout.at(a) != layout.at(b)
}
