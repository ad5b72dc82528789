import ./grid { Cell }
import ./physics { Piece, Pole }

type Place = Int where 0 <= it < 4
type Choice = Int where 0 <= it < 3
type Change = mark(Piece?) | note(Pole)
data Move { choice: Choice, row: Place, column: Place, change: Change, is_then_cleared: Bool }

test "each puzzle's marks and notes come back from a save just as they were left" (
  moves: List<Move>,
) {
  set_time_limit(120s)

  // These are all 4 wide, and share a level or a number.
  ids = [
    PuzzleId { level: :lesson, number: 3 },
    PuzzleId { level: :lesson, number: 4 },
    PuzzleId { level: :gentle, number: 4 },
  ]
  var progress = Progress {}
  var tables = ids.map(id => SavedMarks { position: Position(id.puzzle().clues) })
  for move in moves {
    var position = copy tables[move.choice].position
    cell = Cell { row: move.row, column: move.column }
    match move.change {
      :mark(mark) => position.set(cell, mark) catch _ { continue }
      :note(pole) => position.add_note(cell, pole)
    }

    next = if move.is_then_cleared {
      SavedMarks { position: Position(position.clues), cleared: position }
    } else {
      SavedMarks { position }
    }

    expect progress.record(ids[move.choice], tables[move.choice], next)
    tables[move.choice] = next
  }

  loaded = json.decode<Progress>(json.encode(progress))
  for index, table in tables {
    expect loaded.saved_marks(ids[index], table.position.clues) == table
  }
}

test "a puzzle isn't counted as solved just because every pole is placed" {
  id = PuzzleId { level: :lesson, number: 1 }
  var progress = Progress {}, table = Position(id.puzzle().clues)
  table.set(Cell { row: 0, column: 1 }, :south)
  table.set(Cell { row: 2, column: 1 }, :north)
  expect progress.record(id, progress.saved_marks(id, table.clues), SavedMarks { position: table })
  expect not progress.has_solved(id)
}
