// Chooses a hint, and works out the force that it's about.
import ./argument { adds_another_pole, answers_nudge, is_argued }
import ./dead_ends { DeadEnd, follow, is_about_own_line }
import ./forces { Force, Shortfall }
import ./grid { Axis, Cell }
import ./objections { Deduction, Skill, is_stuck }
import ./physics { Layout, Piece }
import ./position { Position }
import ./proofs/headway { stuck_only_at_the_end }
import ./proofs/solutions { is_never_refused }
import ./proofs/supposing { rest_is_supplied }
import ./puzzle { Puzzle }
import ./reasoning { Reasoner }

pub type Hint = mistake(Cell) | wrong_note(Cell) | step(Step)

// A cell's piece, and what would go wrong with each of the other two. A blank has no request.
pub data Step { cell: Cell, piece: Piece, request: Request?, dead_ends: List<(Piece, DeadEnd)> }

// What a nudge asks of the step's pole: the whole of a force that a needle lacks, or only a share,
// if the needle won't be right until its line has another pole too.
pub type Request = whole(Shortfall) | share(needle: Cell, axis: Axis)

// The needle that the pole acts on, and along which axis.
pub fn Request.target(self) -> (Cell, Axis) {
  match self {
    :whole(missing) => (missing.needle, missing.axis)
    :share(needle, axis) => (needle, axis)
  }
}

pub fn Hint.cell(self) -> Cell {
  match self {
    :mistake(cell) | :wrong_note(cell) => cell
    :step(step) => step.cell
  }
}

pub fn Step.missing_forces(self) -> List<Shortfall> {
  @dead_ends.filter_map(((_, dead_end)) => dead_end.missing_force())
}

// The needles that a step's argument mentions.
pub fn Step.needles(self) -> List<Cell> {
  var needles = @missing_forces().map(missing => missing.needle)
  for (_, dead_end) in @dead_ends {
    if dead_end is :unsupplied(_, others) { needles.extend(others) }
  }

  needles.sort_by(cell => (cell.row, cell.column))
  needles.dedup()
  needles
}

// A wrong mark comes first, since nothing that followed from it could be trusted, and then a wrong
// note. A step never rests on the notes.
pub fn hint_for(puzzle: Puzzle, position: Position) -> Hint? {
  require position.clues == puzzle.clues
  claim never panics
  claim terminates
  claim if result is none { position.clues.is_solved_by(position.layout) }
  claim (result is some(:mistake(_))) == not position.leads_to(puzzle.solution)
  claim if result is some(:mistake(cell)) {
    position.layout.has(cell)
      and position.mark(cell) is some(piece)
      and piece != puzzle.solution.at(cell)
  }

  claim (result is some(:wrong_note(_)))
    == (position.leads_to(puzzle.solution) and not position.has_right_notes(puzzle.solution))
  claim if result is some(:wrong_note(cell)) {
    position.layout.has(cell)
      and position.note(cell) is some(pole)
      and pole == puzzle.solution.at(cell)
  }

  // A hint's cell can always be marked.
  claim if result is some(hint) {
    position.clues.needles.has(hint.cell()) and not position.clues.has_compass(hint.cell())
  }

  claim if result is some(:step(step)) {
    position.forces(step.cell, step.piece)
      and step.piece == puzzle.solution.at(step.cell)
      and position.is_open(step.cell)
      and position.accepts(step.cell, step.piece)
  }

  claim if result is some(:step(step)) {
    is_argued(position, step) and answers_nudge(position, step.cell, step.piece, step.request)
  }

  if first_mistake(puzzle, position) is some(cell) { return :mistake(cell) }
  if first_wrong_note(puzzle, position) is some(cell) { return :wrong_note(cell) }
  deduction = easiest_deduction(Reasoner(position)) else {
    proof stuck_only_at_the_end(puzzle, position)
    return none
  }

  proof is_never_refused(position, puzzle.solution, deduction.cell)
  :step(explain(position, deduction))
}

fn explain(position: Position, deduction: Deduction) -> Step {
  proved require position.is_solvable(), position.forces(deduction.cell, deduction.piece)
  proved require deduction.is_true(position), rests_on_a_force(deduction)
  claim result.cell == deduction.cell and result.piece == deduction.piece
  claim is_argued(position, result)
    and answers_nudge(position, result.cell, result.piece, result.request)

  Deduction { cell, piece, objections } = deduction
  dead_ends =
    objections.map(((other, objection)) => (other, follow(position, deduction, other, objection)))
  Step { cell, piece, request: request_for(position, cell, piece, dead_ends[0].1), dead_ends }
}

// A pole may give less than a needle lacks, or more, or even act the other way to offset a second
// pole. Then it has only a share.
fn request_for(position: Position, cell: Cell, piece: Piece, if_blank: DeadEnd) -> Request? {
  proved require position.forces(cell, piece), position.is_open(cell)
  proved require piece == :blank or is_about_own_line(position, cell, if_blank)
  claim never panics
  claim answers_nudge(position, cell, piece, result)

  if piece == :blank { return none }
  missing = if_blank.missing_force() else panic("an open cell can always be marked blank")
  amount = Force(position.clues.size(), piece, cell, missing.needle, missing.axis).amount
  is_more = if missing.amount > 0 { amount > missing.amount } else { amount < missing.amount }
  if amount == missing.amount or (is_more and not missing.is_exact) { return :whole(missing) }

  prove every solution: Layout {
    if position.leads_to(solution) { adds_another_pole(position, solution, cell, missing.axis) }
  } by {
    rest_is_supplied(position, solution, cell, missing)
  }

  :share(missing.needle, missing.axis)
}

fn first_mistake(puzzle: Puzzle, position: Position) -> Cell? {
  require position.clues == puzzle.clues
  claim if result is some(cell) {
    position.layout.has(cell)
      and position.mark(cell) is some(piece)
      and piece != puzzle.solution.at(cell)
  } else {
    position.leads_to(puzzle.solution)
  }

  position.layout.cells()
    .first_where(cell => position.mark(cell) is some(piece) and piece != puzzle.solution.at(cell))
}

fn first_wrong_note(puzzle: Puzzle, position: Position) -> Cell? {
  require position.clues == puzzle.clues

  position.layout.cells()
    .first_where(cell => position.note(cell) is some(pole) and pole == puzzle.solution.at(cell))
}

fn easiest_deduction(reasoner: Reasoner) -> Deduction? {
  claim never panics
  claim if result is some(it) {
    reasoner.position.forces(it.cell, it.piece)
      and it.is_true(reasoner.position)
      and rests_on_a_force(it)
  }

  claim if result is none and reasoner.position.is_solvable() { is_stuck(reasoner.position) }

  for skill in Skill.all {
    useful = reasoner.deductions(skill).filter(rests_on_a_force)
    if useful.min_by(it => (it.piece == :blank, effort(reasoner.position, it))) is some(best) {
      return best
    }
  }

  none
}

// A cell where neither pole may be put is a blank, but marking it would never unlock another step.
fn rests_on_a_force(deduction: Deduction) -> Bool {
  deduction.objections.any(((_, objection)) => objection is not :refused(_))
}

// Roughly how many open cells someone has to think about to check the step.
fn effort(position: Position, deduction: Deduction) -> i128 {
  require deduction.objections.size == 2
  claim never panics

  open = position.layout.cells().filter(cell => position.is_open(cell))
  deduction.objections.sum(((_, objection)) => match objection {
    :refused(_) => i128(0)
    :conflict(axis, demands) =>
      i128(demands.size) * open.count(cell => cell.line(axis) == deduction.cell.line(axis))
    :shortage(_, _, _) => i128(open.size)
  })
}
