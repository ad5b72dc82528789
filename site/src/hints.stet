// Chooses a hint, and works out the force that it's about.
import ./forces { Force, Shortfall, shortfall }
import ./grid { Axis, Cell, Line }
import ./physics { Layout, Piece }
import ./position { Position, Refusal }
import ./puzzle { Puzzle }
import ./reasoning { Deduction, Objection, Reasoner, Skill, Stock }
import ./survey { Demand, demands_on }

pub type Hint = mistake(Cell) | step(Step)

// A cell's piece, and what would go wrong with each of the other two. A blank has no request.
pub data Step { cell: Cell, piece: Piece, request: Request?, dead_ends: List<(Piece, DeadEnd)> }

// The force that a nudge asks for, and that the step's pole supplies. If it's only a share, the
// needle won't be right until its line has another pole too.
pub data Request { force: Shortfall, is_share: Bool }

pub type DeadEnd =
  | refused(Refusal)
  // Nothing could supply the force without upsetting one of the other needles, if any are listed.
  | unsupplied(Shortfall, others: List<Cell>)
  // There would be too few poles to supply this force and all the others.
  | overspent(Shortfall, Budget)

// How many poles would be left, and how many more each line would need.
pub data Budget { stock: Stock, left: Int, needs: List<(Line, Int)> }

pub fn Hint.cell(self) -> Cell {
  match self {
    :mistake(cell) => cell
    :step(step) => step.cell
  }
}

pub fn DeadEnd.missing_force(self) -> Shortfall? {
  match self {
    :refused(_) => none
    :unsupplied(missing, _) | :overspent(missing, _) => missing
  }
}

pub fn Step.missing_forces(self) -> List<Shortfall> {
  @dead_ends.filter_map(((_, dead_end)) => dead_end.missing_force())
}

// The needles that a step's argument mentions.
pub fn Step.needles(self) -> List<Cell> {
  var needles = @missing_forces().map(missing => missing.needle)
  for (_, dead_end) in @dead_ends {
    if dead_end is :unsupplied(_, others) { needles.extend(others) }
  }

  needles.sort_by(cell => (cell.row, cell.column))
  needles.dedup()
  needles
}

// A wrong mark comes first, since nothing that followed from it could be trusted.
pub fn hint_for(puzzle: Puzzle, position: Position) -> Hint? {
  require position.clues == puzzle.clues
  claim if result is some(:mistake(cell)) {
    position.layout.has(cell)
      and position.mark(cell) is some(piece)
      and piece != puzzle.solution.at(cell)
  }

  claim if result is some(:step(step)) {
    position.forces(step.cell, step.piece) and step.piece == puzzle.solution.at(step.cell)
  }

  if first_mistake(puzzle, position) is some(cell) { return :mistake(cell) }
  reasoner = Reasoner(position)
  deduction = try easiest_deduction(reasoner)
  dead_ends = deduction.objections.map(
    ((piece, objection)) => (piece, follow(position, deduction, piece, objection))
  )
  Deduction { cell, piece, .. } = deduction
  request = request_for(position.clues.size(), cell, piece, dead_ends[0].1)
  :step(Step { cell, piece, request, dead_ends })
}

// A pole may give less than a needle lacks, or more, or even act the other way to offset a second
// pole. Then the nudge asks for just what this one gives.
fn request_for(size: Size, cell: Cell, piece: Piece, if_blank: DeadEnd) -> Request? {
  if piece == :blank { return none }
  missing = if_blank.missing_force() else panic("an open cell can always be marked blank")
  amount = Force(size, piece, cell, missing.needle, missing.axis).amount
  if missing.is_made_up_by(amount) { return Request { force: missing, is_share: false } }
  Request { force: Shortfall { ..missing, amount, is_exact: true }, is_share: true }
}

fn first_mistake(puzzle: Puzzle, position: Position) -> Cell? {
  require position.clues == puzzle.clues
  claim if result is some(cell) {
    position.layout.has(cell)
      and position.mark(cell) is some(piece)
      and piece != puzzle.solution.at(cell)
  } else {
    position.leads_to(puzzle.solution)
  }

  position.layout.cells()
    .first_where(cell => position.mark(cell) is some(piece) and piece != puzzle.solution.at(cell))
}

fn easiest_deduction(reasoner: Reasoner) -> Deduction? {
  claim if result is some(it) { reasoner.position.forces(it.cell, it.piece) }

  for skill in Skill.all {
    useful = reasoner.deductions(skill).filter(rests_on_a_force)
    if useful.min_by(it => (it.piece == :blank, effort(reasoner.position, it))) is some(best) {
      return best
    }
  }

  none
}

// A cell where neither pole may be put is a blank, but marking it would never unlock another step.
fn rests_on_a_force(deduction: Deduction) -> Bool {
  deduction.objections.any(((_, objection)) => objection is not :refused(_))
}

// Roughly how many open cells someone has to think about to check the step.
fn effort(position: Position, deduction: Deduction) -> Int {
  open = position.layout.cells().filter(cell => position.is_open(cell))
  deduction.objections.sum(((_, objection)) => match objection {
    :refused(_) => 0
    :conflict(axis, demands) =>
      demands.size * open.count(cell => cell.line(axis) == deduction.cell.line(axis))
    :shortage(_, _, _) => open.size
  })
}

// Supposes that the piece were in the cell, to see where the objection to it leads.
fn follow(position: Position, deduction: Deduction, piece: Piece, objection: Objection) -> DeadEnd {
  cell = deduction.cell
  var supposed = copy position.layout, answered = copy position.layout
  supposed.set(cell, piece)
  answered.set(cell, deduction.piece)
  match objection {
    :refused(refusal) => :refused(refusal)
    :conflict(axis, demands) => {
      line = cell.line(axis)
      missing = choose_shortfall(supposed, answered, line, demands)
      needles = demands.map(demand => line.cell(demand.place))
      :unsupplied(missing, needles.filter(needle => needle != missing.needle))
    }
    :shortage(axis, stock, needs) => {
      budget = budget_for(supposed, position.clues.pairs, axis, stock, needs)
      (line, _) = budget.needs.first_where(it => it.0 == cell.line(axis)) else budget.needs[0]
      demands = demands_on(position, line)
      :overspent(choose_shortfall(supposed, answered, line, demands), budget)
    }
  }
}

// Of the needles that the supposed piece leaves wrong, this prefers one that the answer puts right.
fn choose_shortfall(
  supposed: Layout,
  answered: Layout,
  line: Line,
  demands: [Demand],
) -> Shortfall {
  unmet = demands.filter(it => not it.is_met_by(supposed.along(line)))
  demand = unmet.min_by(it => not it.is_met_by(answered.along(line)))
    else panic("a line whose demands are met could be finished with blanks")
  shortfall(supposed, line.cell(demand.place), line.axis, demand.lean)
    else panic("an unmet demand lacks a force")
}

// Takes the poles that are on the table out of both the supply and the lines' needs.
fn budget_for(supposed: Layout, pairs: Size, axis: Axis, stock: Stock, needs: [Int]) -> Budget {
  var budget = Budget { stock, left: stock.supply(pairs), needs: [] }
  for index, fewest in needs {
    line = Line { axis, index }
    placed = stock.used_by(supposed.along(line))
    budget.left -= placed
    if fewest > placed { budget.needs.push((line, fewest - placed)) }
  }

  budget
}
