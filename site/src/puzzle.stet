// A puzzle is a set of clues that reasoning alone has been seen to solve.
import ./clues { Clues }
import ./grid { Cell }
import ./physics { Layout }
import ./position { Position }
import ./reasoning { Deduction, Reasoner, Skill }

pub type Puzzle { pub readonly clues: Clues, pub readonly solution: Layout }
  // There's exactly one solution.
  claim @clues.is_solved_by(@solution)
  claim every other: Layout {
    if @clues.is_solved_by(other) { has_same_pieces(other, @solution) }
  }

spec fn has_same_pieces(a: Layout, b: Layout) -> Bool {
  a.size() == b.size() and every cell: Cell {
    if a.has(cell) { a.at(cell) == b.at(cell) }
  }
}

spec fn loses_no_solution(position: Position) -> Bool {
  every solution: Layout {
    if position.clues.is_solved_by(solution) { position.leads_to(solution) }
  }
}

// Returns none unless steps of this skill settle every cell.
pub fn Puzzle.solve(clues: Clues, skill: Skill) -> Puzzle? {
  var position = Position(clues)
  while position.layout.cells().any(cell => position.is_open(cell)) {
    invariant identical(position.clues, clues) and loses_no_solution(position)

    deductions = Reasoner(position).deductions(skill)
    if deductions.is_empty() { return none }
    position = try with_marks(position, deductions)
  }

  if position.is_solved() { Puzzle { clues, solution: position.layout } } else { none }
}

// A forced mark is only refused if the clues have no solution.
fn with_marks(start: Position, deductions: [Deduction]) -> Position? {
  proved require loses_no_solution(start)
  proved require every it in deductions { start.forces(it.cell, it.piece) }
  claim if result is some(end) { identical(end.clues, start.clues) and loses_no_solution(end) }

  var position = copy start
  for deduction in deductions {
    position.set(deduction.cell, deduction.piece) catch _ { return none }
  }

  position
}
