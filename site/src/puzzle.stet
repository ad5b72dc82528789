// A puzzle is a set of clues that reasoning alone has been seen to solve.
import ./clues { Clues }
import ./grid { Cell }
import ./objections { Deduction, Skill, is_stuck }
import ./physics { Layout, Piece }
import ./position { Position }
import ./proofs/headway { has_caught_up, step_was_made }
import ./reasoning { Reasoner }

pub type Puzzle { pub readonly clues: Clues, pub readonly solution: Layout }
  // There's exactly one solution.
  claim @clues.is_solved_by(@solution)
  claim every other: Layout {
    if @clues.is_solved_by(other) { has_same_pieces(other, @solution) }
  }
  // It needs no guessing: whichever right marks are made, reasoning only runs out at the end.
  claim every player: Position {
    if identical(player.clues, @clues) and player.is_solvable() and is_stuck(player) {
      has_same_pieces(player.layout, @solution)
    }
  }

pub spec fn has_same_pieces(a: Layout, b: Layout) -> Bool {
  a.size() == b.size() and every cell: Cell {
    if a.has(cell) { a.at(cell) == b.at(cell) }
  }
}

spec fn loses_no_solution(position: Position) -> Bool {
  every solution: Layout {
    if position.clues.is_solved_by(solution) { position.leads_to(solution) }
  }
}

spec fn passes_no_stuck_player(position: Position) -> Bool {
  opaque

  every player: Position {
    if identical(player.clues, position.clues) and player.is_solvable() and is_stuck(player) {
      has_caught_up(player, position)
    }
  }
}

// Returns none unless steps of this skill settle every cell.
pub fn Puzzle.solve(clues: Clues, skill: Skill) -> Puzzle? {
  var position = Position(clues)
  while position.layout.cells().any(cell => position.is_open(cell)) {
    invariant identical(position.clues, clues) and loses_no_solution(position)
    invariant passes_no_stuck_player(position)

    deductions = Reasoner(position).deductions(skill)
    if deductions.is_empty() { return none }
    position = try with_marks(position, deductions)
  }

  prove every player: Position {
    if has_caught_up(player, position) { has_same_pieces(player.layout, position.layout) }
  } by {
    prove every cell: Cell {
      if player.layout.has(cell) { player.may_hold(cell, player.layout.at(cell)) }
    }
  }

  if position.is_solved() { Puzzle { clues, solution: position.layout } } else { none }
}

// A forced mark is only refused if the clues have no solution.
fn with_marks(start: Position, deductions: [Deduction]) -> Position? {
  proved require loses_no_solution(start), passes_no_stuck_player(start)
  proved require every it in deductions { start.forces(it.cell, it.piece) and it.is_true(start) }
  claim if result is some(end) { identical(end.clues, start.clues) and loses_no_solution(end) }
  claim if result is some(end) { passes_no_stuck_player(end) }

  var position = copy start
  for deduction in deductions {
    prove every player: Position, piece: Piece {
      if has_caught_up(player, start)
          and player.is_solvable()
          and is_stuck(player)
          and player.may_hold(deduction.cell, piece) {
        piece == deduction.piece
      }
    } by {
      if player.is_open(deduction.cell) { step_was_made(start, player, deduction, piece) }
    }

    position.set(deduction.cell, deduction.piece) catch _ { return none }
  }

  position
}
