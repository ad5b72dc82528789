// A puzzle is a set of clues that reasoning alone has been seen to solve.
import ./clues { Clues }
import ./physics { Layout }
import ./position { Position }
import ./reasoning { Reasoner, Skill }

pub type Puzzle { pub readonly clues: Clues, pub readonly solution: Layout }

// Returns none unless steps of this skill settle every cell.
pub fn Puzzle.solve(clues: Clues, skill: Skill) -> Puzzle? {
  var position = Position(clues)
  while position.layout.cells().any(cell => position.is_open(cell)) {
    deductions = Reasoner(position).deductions(skill)
    if deductions.is_empty() { return none }
    for deduction in deductions {
      // A forced mark is only refused if the clues have no solution.
      position.set(deduction.cell, deduction.piece) catch _ { return none }
    }
  }

  if position.is_solved() { Puzzle { clues, solution: position.layout } } else { none }
}
