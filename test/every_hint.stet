// Follows the hints to the end of every puzzle, and has the referee check all that they say.
import parallel
import random
import /site/src/catalog { Level, PuzzleId }
import /site/src/hints { hint_for }
import /site/src/position { Position }
import /site/src/puzzle { Puzzle }
import ./referee { false_sentences }

// How much of the solution is marked at the start, as a share of its poles and of its blanks.
const starts = [(0.0, 0.0), (0.3, 0.3), (0.6, 0.0)]

fn main() -> u8 {
  ids = Level.all.flat_map(level => List.filled_by(level.puzzle_count(), index => PuzzleId {
    level,
    number: index + 1,
  }))

  faults = parallel.map(ids, first_fault).filter_map(fault => fault)
  for fault in faults[..min(faults.size, 20)] { Console.print(fault) }

  Console.print("{faults.size} of {ids.size} puzzles have a faulty hint.")
  if faults.is_empty() { 0 } else { 1 }
}

fn first_fault(id: PuzzleId) -> Text? {
  puzzle = id.puzzle()
  var rng = random.new(id.number)
  for start, (poles, blanks) in starts {
    var position = Position(puzzle.clues)
    for cell in puzzle.solution.cells() {
      piece = puzzle.solution.at(cell)
      if position.is_open(cell) and rng.chance(if piece == :blank { blanks } else { poles }) {
        position.set(cell, piece) catch _ { panic("a right mark is never refused") }
      }
    }

    if follow_hints(puzzle, position) is some(fault) {
      return "{id.slug()}, start {start}: {fault}"
    }
  }

  none
}

fn follow_hints(puzzle: Puzzle, take position: Position) -> Text? {
  var number = 0
  while not position.is_solved() {
    number += 1
    some(:step(step)) = hint_for(puzzle, position) else return "hint {number} isn't a step"
    if not position.is_open(step.cell) or step.piece != puzzle.solution.at(step.cell) {
      return "hint {number} doesn't add a right mark"
    }

    if step.missing_forces().is_empty() { return "hint {number} names no force" }
    if false_sentences(position, step) is [sentence, ..] { return "hint {number} says: {sentence}" }
    position.set(step.cell, step.piece) catch _ { return "hint {number} is refused" }
  }

  none
}
