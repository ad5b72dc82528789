// Works out which cells are forced, in steps that a person could follow. It never sees the answer,
// and never guesses.
import ./grid { Axis, Cell, Line }
import ./physics { Layout, Piece }
import ./position { Position, Refusal }
import ./proofs/counting { gains_add_up, line_counts, lines_add_up, within_both }
import ./proofs/solutions { is_never_refused }
import ./survey { Demand, Survey, count }

// The kinds of argument, from the easiest to the hardest.
pub type Skill = one_needle | whole_line | counting

// The poles that a counting argument is about.
pub type Stock = norths | souths | both

pub fn Stock.supply(self, pairs: Size) -> Int {
  if self == :both { 2 * pairs } else { pairs }
}

pub fn Stock.used_by(self, way: [Piece]) -> Int {
  match self {
    :norths => count(way, :north)
    :souths => count(way, :south)
    :both => count(way, :north) + count(way, :south)
  }
}

// Why a piece can't be in a cell.
pub type Objection =
  | refused(Refusal)
  // These needles, in the cell's row or column, couldn't all point as they do.
  | conflict(Axis, List<Demand>)
  // The rows, or the columns, would need more poles between them than there are.
  | shortage(Axis, Stock)

pub fn Objection.skill(self) -> Skill {
  match self {
    :refused(_) => :one_needle
    :conflict(_, demands) => if demands.size == 1 { :one_needle } else { :whole_line }
    :shortage(_, _) => :counting
  }
}

// A cell has to hold a piece, since there's an objection to each of the other two.
pub data Deduction { cell: Cell, piece: Piece, objections: List<(Piece, Objection)> }

pub type Reasoner { pub readonly position: Position, rows: List<Survey>, columns: List<Survey> }
  claim covers(@rows, @position, :across) and covers(@columns, @position, :down)

// Whether every solution's lines are among those that the surveys found.
spec fn covers(surveys: [Survey], position: Position, axis: Axis) -> Bool {
  surveys.size == position.clues.size() and every index, survey in surveys {
    every solution: Layout {
      if position.leads_to(solution) { survey.fits.has(solution.line_values(axis, index)) }
    }
  }
}

pub fn Reasoner.new(position: Position) -> Reasoner {
  Reasoner { position, rows: survey_all(position, :across), columns: survey_all(position, :down) }
}

fn survey_all(position: Position, axis: Axis) -> List<Survey> {
  claim covers(result, position, axis)

  List.filled_by(position.clues.size(), index => Survey(position, Line { axis, index }))
}

fn Reasoner.surveys(self, axis: Axis) -> [Survey] {
  if axis == :across { @rows } else { @columns }
}

// Every open cell that one step of this skill, or of an easier one, can settle.
pub fn Reasoner.deductions(self, skill: Skill) -> List<Deduction> {
  claim every it in result { @position.forces(it.cell, it.piece) }

  var found = List<Deduction>()
  for cell in @position.layout.cells() {
    if @position.is_open(cell) and @deduce(cell, skill) is some(deduction) { found.push(deduction) }
  }

  found
}

fn Reasoner.deduce(self, cell: Cell, skill: Skill) -> Deduction? {
  require @position.layout.has(cell), @position.is_open(cell)
  claim if result is some(it) { @position.forces(it.cell, it.piece) }

  to_blank = @objection(cell, :blank, skill)
  to_north = @objection(cell, :north, skill)
  to_south = @objection(cell, :south, skill)
  match (to_blank, to_north, to_south) {
    (none, some(a), some(b)) => Deduction {
      cell,
      piece: :blank,
      objections: [(:north, a), (:south, b)],
    }
    (some(a), none, some(b)) => Deduction {
      cell,
      piece: :north,
      objections: [(:blank, a), (:south, b)],
    }
    (some(a), some(b), none) => Deduction {
      cell,
      piece: :south,
      objections: [(:blank, a), (:north, b)],
    }
    else => none
  }
}

// Gives the easiest objection that there is.
fn Reasoner.objection(self, cell: Cell, piece: Piece, skill: Skill) -> Objection? {
  require @position.layout.has(cell), @position.is_open(cell)
  claim result is none or @position.rules_out(cell, piece)

  prove every solution: Layout {
    if @position.leads_to(solution) { @position.accepts(cell, solution.at(cell)) }
  } by {
    is_never_refused(@position, solution, cell)
  }

  if @position.refusal(cell, piece) is some(refusal) { return :refused(refusal) }
  if @smallest_conflict(cell, piece) is some(conflict) {
    return if Int(conflict.skill()) <= Int(skill) { conflict } else { none }
  }

  if skill != :counting { return none }
  for stock in Stock.all {
    for axis in Axis.all {
      if @runs_short(cell, piece, axis, stock) { return :shortage(axis, stock) }
    }
  }

  none
}

fn Reasoner.smallest_conflict(self, cell: Cell, piece: Piece) -> Objection? {
  require @position.layout.has(cell)
  claim result is none or @position.rules_out(cell, piece)

  in_row = @rows[cell.row].conflict(cell.column, piece)
  in_column = @columns[cell.column].conflict(cell.row, piece)
  match (in_row, in_column) {
    (some(across), some(down)) if down.size < across.size => :conflict(:down, down)
    (some(across), _) => :conflict(:across, across)
    (none, some(down)) => :conflict(:down, down)
    (none, none) => none
  }
}

fn Reasoner.runs_short(self, cell: Cell, piece: Piece, axis: Axis, stock: Stock) -> Bool {
  require @position.layout.has(cell)
  claim if result { @position.rules_out(cell, piece) }

  var needs = @needs(axis, stock)
  needs[cell.line(axis).index] = @need_with(cell, piece, axis, stock)
  prove every solution: Layout {
    if @position.leads_to(solution) and solution.at(cell) == piece {
      needs.sum() <= stock.supply(@position.clues.pairs)
    }
  } by {
    needs_are_affordable(needs, solution, axis, stock, @position.clues.pairs)
  }

  needs.sum() > stock.supply(@position.clues.pairs)
}

// The fewest poles that each row, or each column, could be finished with, counting those marked.
pub fn Reasoner.needs(self, axis: Axis, stock: Stock) -> List<Int> {
  claim result.size == @position.clues.size()
  claim every index, need in result {
    every solution: Layout {
      if @position.leads_to(solution) { need <= stock.used_by(solution.line_values(axis, index)) }
    }
  }

  @surveys(axis).map(survey => fewest(survey.fits, stock))
}

// The same for the cell's own line, if the cell held this piece.
pub fn Reasoner.need_with(self, cell: Cell, piece: Piece, axis: Axis, stock: Stock) -> Int {
  require @position.layout.has(cell)
  claim every solution: Layout {
    if @position.leads_to(solution) and solution.at(cell) == piece {
      result <= stock.used_by(solution.line_values(axis, cell.line(axis).index))
    }
  }

  fits = @surveys(axis)[cell.line(axis).index].fits
  fewest(fits.filter(way => way[cell.place(axis)] == piece), stock)
}

fn fewest(ways: [List<Piece>], stock: Stock) -> Int {
  claim every way in ways { result <= stock.used_by(way) }

  ways.map(way => stock.used_by(way)).min() else 0
}

proof fn needs_are_affordable(
  needs: [Int],
  solution: Layout,
  axis: Axis,
  stock: Stock,
  pairs: Size,
) {
  require solution.exact_count(:north) == pairs, solution.exact_count(:south) == pairs
  require needs.size == solution.size()
  require every index, need in needs { need <= stock.used_by(solution.line_values(axis, index)) }
  claim needs.sum() <= stock.supply(pairs)

  (norths, souths) = (line_counts(solution, axis, :north), line_counts(solution, axis, :south))
  lines_add_up(solution, axis, :north)
  lines_add_up(solution, axis, :south)  // So each of those lists adds up to `pairs`.
  if stock == :norths { gains_add_up(needs, norths) }
  if stock == :souths { gains_add_up(needs, souths) }
  if stock == :both { within_both(needs, norths, souths) }
}
