// Works out which cells are forced, in steps that a person could follow. It never sees the answer,
// and never guesses.
import ./grid { Axis, Cell, Line, max_width }
import ./objections { Deduction, Objection, Skill, Stock, are_needed, can_object, is_settled }
import ./physics { Layout, Piece }
import ./position { Position }
import ./proofs/shortages { has_enough, has_fit_with, needs_are_affordable, no_objection_is_left }
import ./proofs/solutions { is_never_refused }
import ./survey { Survey }
import ./ways { is_fit }

pub type Reasoner { pub readonly position: Position, rows: List<Survey>, columns: List<Survey> }
  claim covers(@rows, @position, :across) and covers(@columns, @position, :down)

// Whether there's a survey of each line, which found that line of every solution.
spec fn covers(surveys: [Survey], position: Position, axis: Axis) -> Bool {
  surveys.size == position.clues.size() and every index, survey in surveys {
    survey.describes(position, Line { axis, index }) and every solution: Layout {
      if position.leads_to(solution) { survey.fits.has(solution.line_values(axis, index)) }
    }
  }
}

pub fn Reasoner.new(position: Position) -> Reasoner {
  Reasoner { position, rows: survey_all(position, :across), columns: survey_all(position, :down) }
}

fn survey_all(position: Position, axis: Axis) -> List<Survey> {
  claim covers(result, position, axis)

  List.filled_by(position.clues.size(), index => Survey(position, Line { axis, index }))
}

fn Reasoner.surveys(self, axis: Axis) -> [Survey] {
  if axis == :across { @rows } else { @columns }
}

// Every open cell that one step of this skill, or of an easier one, can settle.
pub fn Reasoner.deductions(self, skill: Skill) -> List<Deduction> {
  claim every it in result {
    @position.forces(it.cell, it.piece) and it.is_true(@position)
  }

  claim every cell: Cell, piece: Piece {
    if skill == :counting and @position.is_solvable() and is_settled(@position, cell, piece) {
      any it in result { it.cell == cell and it.piece == piece }
    }
  }

  var found = List<Deduction>()
  cells = @position.layout.cells()
  for at, cell in cells {
    invariant every done in cells[..at] {
      every piece: Piece {
        if skill == :counting and @position.is_solvable() and is_settled(@position, done, piece) {
          any it in found { it.cell == done and it.piece == piece }
        }
      }
    }

    if @position.is_open(cell) and @deduce(cell, skill) is some(deduction) { found.push(deduction) }
  }

  found
}

fn Reasoner.deduce(self, cell: Cell, skill: Skill) -> Deduction? {
  require @position.layout.has(cell), @position.is_open(cell)
  claim if result is some(it) {
    @position.forces(it.cell, it.piece) and it.is_true(@position)
  }

  claim every piece: Piece {
    if skill == :counting and @position.is_solvable() and is_settled(@position, cell, piece) {
      result is some(it) and it.cell == cell and it.piece == piece
    }
  }

  to_blank = @objection(cell, :blank, skill)
  to_north = @objection(cell, :north, skill)
  to_south = @objection(cell, :south, skill)
  match (to_blank, to_north, to_south) {
    (none, some(a), some(b)) => Deduction {
      cell,
      piece: :blank,
      objections: [(:north, a), (:south, b)],
    }
    (some(a), none, some(b)) => Deduction {
      cell,
      piece: :north,
      objections: [(:blank, a), (:south, b)],
    }
    (some(a), some(b), none) => Deduction {
      cell,
      piece: :south,
      objections: [(:blank, a), (:north, b)],
    }
    else => none
  }
}

// Gives the easiest objection that there is.
fn Reasoner.objection(self, cell: Cell, piece: Piece, skill: Skill) -> Objection? {
  require @position.layout.has(cell), @position.is_open(cell)
  claim result is none or @position.rules_out(cell, piece)
  claim if result is some(objection) { objection.is_true(@position, cell, piece) }
  claim if result is none and skill == :counting and @position.is_solvable() {
    not can_object(@position, cell, piece)
  }

  prove every solution: Layout {
    if @position.leads_to(solution) { @position.accepts(cell, solution.at(cell)) }
  } by {
    is_never_refused(@position, solution, cell)
  }

  if @position.refusal(cell, piece) is some(refusal) { return :refused(refusal) }
  if @smallest_conflict(cell, piece) is some(conflict) {
    return if Int(conflict.skill()) <= Int(skill) { conflict } else { none }
  }

  if skill != :counting { return none }
  if @first_shortage(cell, piece) is some(shortage) { return shortage }
  proof no_objection_is_left(@position, cell, piece)
  none
}

fn Reasoner.smallest_conflict(self, cell: Cell, piece: Piece) -> Objection? {
  require @position.layout.has(cell)
  claim result is none or @position.rules_out(cell, piece)
  claim if result is some(conflict) and @position.accepts(cell, piece) {
    conflict.is_true(@position, cell, piece)
  }

  claim every axis: Axis {
    if result is none { has_fit_with(@position, cell, piece, axis) }
  }

  in_row = @rows[cell.row].conflict(cell.column, piece)
  in_column = @columns[cell.column].conflict(cell.row, piece)
  match (in_row, in_column) {
    (some(across), some(down)) if down.size < across.size => :conflict(:down, down)
    (some(across), _) => :conflict(:across, across)
    (none, some(down)) => :conflict(:down, down)
    (none, none) => none
  }
}

fn Reasoner.first_shortage(self, cell: Cell, piece: Piece) -> Objection? {
  require @position.layout.has(cell)
  proved require @position.accepts(cell, piece)
  proved require every axis: Axis { has_fit_with(@position, cell, piece, axis) }
  claim if result is some(shortage) {
    @position.rules_out(cell, piece) and shortage.is_true(@position, cell, piece)
  }

  claim every axis: Axis, stock: Stock {
    if result is none and @position.is_solvable() {
      has_enough(@position, cell, piece, axis, stock)
    }
  }

  for stock in Stock.all {
    for axis in Axis.all {
      if @shortage(cell, piece, axis, stock) is some(shortage) { return shortage }
    }
  }

  none
}

fn Reasoner.shortage(self, cell: Cell, piece: Piece, axis: Axis, stock: Stock) -> Objection? {
  require @position.layout.has(cell)
  claim never panics
  claim result is none or @position.rules_out(cell, piece)
  claim if result is some(shortage) and @position.accepts(cell, piece) {
    shortage.is_true(@position, cell, piece)
  }

  claim if result is none
      and @position.is_solvable()
      and has_fit_with(@position, cell, piece, axis) {
    has_enough(@position, cell, piece, axis, stock)
  }

  var needs = @needs(axis, stock)
  needs[cell.line(axis).index] = @need_with(cell, piece, axis, stock)
  prove every solution: Layout {
    if @position.leads_to(solution) and solution.at(cell) == piece {
      needs.sum() <= stock.supply(@position.clues.pairs)
    }
  } by {
    needs_are_affordable(needs, solution, axis, stock, @position.clues.pairs)
  }

  prove every others: List<Int> {
    if @position.is_solvable()
        and has_fit_with(@position, cell, piece, axis)
        and are_needed(others, @position, cell, piece, axis, stock) {
      others.sum() <= needs.sum()
    }
  }

  if needs.sum() > stock.supply(@position.clues.pairs) {
    :shortage(axis, stock, needs)
  } else {
    none
  }
}

// The fewest poles that each row, or each column, could be finished with, counting those marked.
fn Reasoner.needs(self, axis: Axis, stock: Stock) -> List<Int> {
  claim never panics
  claim result.size == @position.clues.size()
  claim every need in result { 0 <= need <= 2 * max_width }
  claim every index, need in result {
    every solution: Layout {
      if @position.leads_to(solution) { need <= stock.used_by(solution.line_values(axis, index)) }
    }
  }

  claim every index, need in result {
    every way: List<Piece> {
      if is_fit(@position, Line { axis, index }, way) { need <= stock.used_by(way) }
    }
  }

  claim every index, need in result {
    if @position.is_solvable() {
      any way: List<Piece> {
        is_fit(@position, Line { axis, index }, way) and need == stock.used_by(way)
      }
    }
  }

  @surveys(axis).map(survey => fewest(survey.fits, stock))
}

// The same for the cell's own line, if the cell held this piece.
fn Reasoner.need_with(self, cell: Cell, piece: Piece, axis: Axis, stock: Stock) -> Int {
  require @position.layout.has(cell)
  claim never panics
  claim 0 <= result <= 2 * max_width
  claim every solution: Layout {
    if @position.leads_to(solution) and solution.at(cell) == piece {
      result <= stock.used_by(solution.line_values(axis, cell.line(axis).index))
    }
  }

  claim every way: List<Piece> {
    if is_fit(@position, cell.line(axis), way) and way.get(cell.place(axis)) == piece {
      result <= stock.used_by(way)
    }
  }

  claim if has_fit_with(@position, cell, piece, axis) {
    any way: List<Piece> {
      is_fit(@position, cell.line(axis), way)
        and way.get(cell.place(axis)) == piece
        and result == stock.used_by(way)
    }
  }

  fits = @surveys(axis)[cell.line(axis).index].fits
  fewest(fits.filter(way => way[cell.place(axis)] == piece), stock)
}

fn fewest(ways: [List<Piece>], stock: Stock) -> Int {
  claim every way in ways { result <= stock.used_by(way) }
  claim ways.is_empty() or any way in ways { result == stock.used_by(way) }

  ways.map(way => stock.used_by(way)).min() else 0
}
