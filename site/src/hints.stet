// Chooses a hint, and works out the force that it's about.
import ./argument {
  adds_another_pole, answers_nudge, is_argued, is_dead_end, is_lacking, is_overspent, is_unsupplied,
  placed_on, takes_more,
}
import ./clues { Clues }
import ./proofs/counting { line_counts, lines_add_up, sum_of_both }
import ./forces { Force, Shortfall, shortfall }
import ./grid { Axis, Cell, Line }
import ./physics { Layout, Piece }
import ./position { Position, Refusal }
import ./proofs/solutions { is_never_refused }
import ./puzzle { Puzzle, stuck_only_at_the_end }
import ./reasoning {
  Deduction, Objection, Reasoner, Skill, Stock, are_needed, is_stuck, own_line_is_short,
}
import ./proofs/supposing { blank_changes_nothing, rest_is_supplied, blanks_finish_a_line }
import ./survey { Demand, are_made_on, demands_on, satisfies }
import ./ways { is_fit }

pub type Hint = mistake(Cell) | step(Step)

// A cell's piece, and what would go wrong with each of the other two. A blank has no request.
pub data Step { cell: Cell, piece: Piece, request: Request?, dead_ends: List<(Piece, DeadEnd)> }

// The force that a nudge asks for, and that the step's pole supplies. If it's only a share, the
// needle won't be right until its line has another pole too.
pub data Request { force: Shortfall, is_share: Bool }

pub type DeadEnd =
  | refused(Refusal)
  // Nothing could supply the force without upsetting one of the other needles, if any are listed.
  | unsupplied(Shortfall, others: List<Cell>)
  // There would be too few poles to supply this force and all the others.
  | overspent(Shortfall, Budget)

// How many poles would be left, and how many more each line would need.
pub data Budget { stock: Stock, left: Int, needs: List<(Line, Int)> }

pub fn Hint.cell(self) -> Cell {
  match self {
    :mistake(cell) => cell
    :step(step) => step.cell
  }
}

pub fn DeadEnd.missing_force(self) -> Shortfall? {
  match self {
    :refused(_) => none
    :unsupplied(missing, _) | :overspent(missing, _) => missing
  }
}

pub fn Step.missing_forces(self) -> List<Shortfall> {
  @dead_ends.filter_map(((_, dead_end)) => dead_end.missing_force())
}

// The needles that a step's argument mentions.
pub fn Step.needles(self) -> List<Cell> {
  var needles = @missing_forces().map(missing => missing.needle)
  for (_, dead_end) in @dead_ends {
    if dead_end is :unsupplied(_, others) { needles.extend(others) }
  }

  needles.sort_by(cell => (cell.row, cell.column))
  needles.dedup()
  needles
}

// A wrong mark comes first, since nothing that followed from it could be trusted.
pub fn hint_for(puzzle: Puzzle, position: Position) -> Hint? {
  require position.clues == puzzle.clues
  claim never panics
  claim terminates
  claim if result is none { position.clues.is_solved_by(position.layout) }
  claim if result is some(:mistake(cell)) {
    position.layout.has(cell)
      and position.mark(cell) is some(piece)
      and piece != puzzle.solution.at(cell)
  }

  claim if result is some(:step(step)) {
    position.forces(step.cell, step.piece) and step.piece == puzzle.solution.at(step.cell)
  }

  claim (result is some(:mistake(_))) == not position.leads_to(puzzle.solution)
  claim if result is some(:step(step)) {
    position.is_open(step.cell) and position.accepts(step.cell, step.piece)
  }

  claim if result is some(:step(step)) { is_argued(position, step) }
  claim if result is some(:step(step)) {
    answers_nudge(position, step.cell, step.piece, step.request)
  }

  if first_mistake(puzzle, position) is some(cell) { return :mistake(cell) }
  deduction = easiest_deduction(Reasoner(position)) else {
    proof stuck_only_at_the_end(puzzle, position)
    return none
  }

  proof is_never_refused(position, puzzle.solution, deduction.cell)
  :step(explain(position, deduction))
}

fn explain(position: Position, deduction: Deduction) -> Step {
  proved require position.is_solvable(), position.forces(deduction.cell, deduction.piece)
  proved require deduction.is_true(position), rests_on_a_force(deduction)
  claim result.cell == deduction.cell and result.piece == deduction.piece
  claim is_argued(position, result)
    and answers_nudge(position, result.cell, result.piece, result.request)

  Deduction { cell, piece, objections } = deduction
  dead_ends =
    objections.map(((other, objection)) => (other, follow(position, deduction, other, objection)))
  Step { cell, piece, request: request_for(position, cell, piece, dead_ends[0].1), dead_ends }
}

// A pole may give less than a needle lacks, or more, or even act the other way to offset a second
// pole. Then the nudge asks for just what this one gives.
fn request_for(position: Position, cell: Cell, piece: Piece, if_blank: DeadEnd) -> Request? {
  proved require position.forces(cell, piece), position.is_open(cell)
  proved require piece == :blank or is_about_own_line(position, cell, if_blank)
  claim never panics
  claim answers_nudge(position, cell, piece, result)

  if piece == :blank { return none }
  missing = if_blank.missing_force() else panic("an open cell can always be marked blank")
  amount = Force(position.clues.size(), piece, cell, missing.needle, missing.axis).amount
  is_more = if missing.amount > 0 { amount > missing.amount } else { amount < missing.amount }
  if amount == missing.amount or (is_more and not missing.is_exact) {
    return Request { force: missing, is_share: false }
  }

  prove every solution: Layout {
    if position.leads_to(solution) { adds_another_pole(position, solution, cell, missing.axis) }
  } by {
    rest_is_supplied(position, solution, cell, missing)
  }

  Request { force: Shortfall { ..missing, amount, is_exact: true }, is_share: true }
}

// Whether the dead end names a force that's lacking already, along one of the cell's lines.
spec fn is_about_own_line(position: Position, cell: Cell, dead_end: DeadEnd) -> Bool {
  dead_end.missing_force() is some(missing)
    and missing.needle.line(missing.axis) == cell.line(missing.axis)
    and is_lacking(position.clues, position.layout, missing)
}

fn first_mistake(puzzle: Puzzle, position: Position) -> Cell? {
  require position.clues == puzzle.clues
  claim if result is some(cell) {
    position.layout.has(cell)
      and position.mark(cell) is some(piece)
      and piece != puzzle.solution.at(cell)
  } else {
    position.leads_to(puzzle.solution)
  }

  position.layout.cells()
    .first_where(cell => position.mark(cell) is some(piece) and piece != puzzle.solution.at(cell))
}

fn easiest_deduction(reasoner: Reasoner) -> Deduction? {
  claim never panics
  claim if result is some(it) {
    reasoner.position.forces(it.cell, it.piece)
      and it.is_true(reasoner.position)
      and rests_on_a_force(it)
  }

  claim if result is none and reasoner.position.is_solvable() { is_stuck(reasoner.position) }

  for skill in Skill.all {
    useful = reasoner.deductions(skill).filter(rests_on_a_force)
    if useful.min_by(it => (it.piece == :blank, effort(reasoner.position, it))) is some(best) {
      return best
    }
  }

  none
}

// A cell where neither pole may be put is a blank, but marking it would never unlock another step.
fn rests_on_a_force(deduction: Deduction) -> Bool {
  deduction.objections.any(((_, objection)) => objection is not :refused(_))
}

// Roughly how many open cells someone has to think about to check the step.
fn effort(position: Position, deduction: Deduction) -> i128 {
  require deduction.objections.size == 2
  claim never panics

  open = position.layout.cells().filter(cell => position.is_open(cell))
  deduction.objections.sum(((_, objection)) => match objection {
    :refused(_) => i128(0)
    :conflict(axis, demands) =>
      i128(demands.size) * open.count(cell => cell.line(axis) == deduction.cell.line(axis))
    :shortage(_, _, _) => i128(open.size)
  })
}

// Supposes that the piece were in the cell, to see where the objection to it leads.
fn follow(position: Position, deduction: Deduction, piece: Piece, objection: Objection) -> DeadEnd {
  require position.layout.has(deduction.cell)
  proved require position.is_open(deduction.cell),
    objection.is_true(position, deduction.cell, piece)
  claim never panics
  claim is_dead_end(position, deduction.cell, piece, result)
  claim (result is :refused(_)) == (objection is :refused(_))
  claim every solution: Layout {
    if position.leads_to(solution) and piece == :blank {
      is_about_own_line(position, deduction.cell, result)
    }
  }

  cell = deduction.cell
  proof blank_changes_nothing(position, cell, :across)
  proof blank_changes_nothing(position, cell, :down)
  supposed = position.layout.replacing(cell, piece)
  answered = position.layout.replacing(cell, deduction.piece)
  match objection {
    :refused(refusal) => :refused(refusal)
    :conflict(axis, demands) => {
      line = cell.line(axis)
      proof blanks_finish_a_line(position, cell, piece, line)
      missing = choose_shortfall(position, supposed, answered, line, demands)
      needles = demands.map(demand => line.cell(demand.place))
      :unsupplied(missing, needles.filter(needle => needle != missing.needle))
    }
    :shortage(axis, stock, needs) => {
      budget = budget_for(position, cell, piece, axis, stock, needs)
      prove every solution: Layout {
        if position.leads_to(solution) {
          needs[cell.line(axis).index] > stock.used_by(position.layout.along(cell.line(axis)))
        }
      } by {
        own_line_is_short(position, solution, cell, piece, axis, stock, needs)
      }

      (line, _) = budget.needs.first_where(it => it.0 == cell.line(axis)) else budget.needs[0]
      demands = demands_on(position, line)
      proof blanks_finish_a_line(position, cell, piece, line)
      prove not is_fit(position, line, supposed.along(line))
      :overspent(choose_shortfall(position, supposed, answered, line, demands), budget)
    }
  }
}

// Of the needles that the supposed piece leaves wrong, this prefers one that the answer puts right.
fn choose_shortfall(
  position: Position,
  supposed: Layout,
  answered: Layout,
  line: Line,
  demands: [Demand],
) -> Shortfall {
  proved require are_made_on(position, line, demands), supposed.size() == position.layout.size()
  proved require answered.size() == supposed.size(), 0 <= line.index < supposed.size()
  proved require not satisfies(supposed.along(line), demands)
  claim never panics
  claim is_lacking(position.clues, supposed, result)
  claim result.axis == line.axis and result.needle.line(line.axis) == line

  unmet = demands.filter(it => not it.is_met_by(supposed.along(line)))
  demand = unmet.min_by(it => not it.is_met_by(answered.along(line)))
    else panic("a line whose demands are met could be finished with blanks")
  shortfall(supposed, line.cell(demand.place), line.axis, demand.lean)
    else panic("an unmet demand lacks a force")
}

// Takes the poles that would be on the table out of both the supply and the lines' needs.
fn budget_for(
  position: Position,
  cell: Cell,
  piece: Piece,
  axis: Axis,
  stock: Stock,
  needs: [Int],
) -> Budget {
  require position.layout.has(cell)
  proved require position.accepts(cell, piece),
    are_needed(needs, position, cell, piece, axis, stock)
  proved require needs.sum() > stock.supply(position.clues.pairs)
  claim is_overspent(position, cell, piece, axis, result)
  spec own = cell.line(axis)
  claim if needs[own.index] > stock.used_by(position.layout.replacing(cell, piece).along(own)) {
    any (line, _) in result.needs { line == own }
  }

  supposed = position.layout.replacing(cell, piece)
  placed = placed_by_line(supposed, axis, stock)
  var more = List<(Line, Int)>()
  for index, need in needs {
    invariant more.sum(it => it.1) >= needs[..index].sum() - placed[..index].sum()
    invariant every (line, extra) in more {
      line.axis == axis
        and line.index < index
        and extra > 0
        and takes_more(position, cell, piece, line, stock, extra)
    }

    invariant every at in 1..more.size { more[at - 1].0.index < more[at].0.index }

    if need > placed[index] { more.push((Line { axis, index }, need - placed[index])) }
  }

  Budget { stock, left: stock.supply(position.clues.pairs) - placed.sum(), needs: more }
}

fn placed_by_line(layout: Layout, axis: Axis, stock: Stock) -> List<Int> {
  claim result.size == layout.size() and result.sum() == placed_on(layout, stock)
  claim every index, placed in result {
    placed == stock.used_by(layout.along(Line { axis, index }))
  }

  placed = List.filled_by(layout.size(), index => stock.used_by(layout.along(Line { axis, index })))
  spec norths = line_counts(layout, axis, :north)
  spec souths = line_counts(layout, axis, :south)
  proof lines_add_up(layout, axis, :north)
  proof lines_add_up(layout, axis, :south)
  prove if stock == :norths { placed == norths }
  prove if stock == :souths { placed == souths }
  prove if stock == :both { placed.sum() == norths.sum() + souths.sum() } by {
    sum_of_both(placed, norths, souths)
  }

  placed
}
