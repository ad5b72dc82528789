import ./grid { Cell }

type Place = Int where 0 <= it < 4
type Choice = Int where 0 <= it < 3
data Move { choice: Choice, row: Place, column: Place, mark: Piece? }

test "each puzzle's marks come back from a save just as they were left" (moves: List<Move>) {
  set_time_limit(120s)

  // These are all 4 wide, and share a level or a number.
  ids = [
    PuzzleId { level: :lesson, number: 3 },
    PuzzleId { level: :lesson, number: 4 },
    PuzzleId { level: :gentle, number: 4 },
  ]
  var progress = Progress {}, tables = ids.map(id => Position(id.puzzle().clues))
  for move in moves {
    edit table = tables[move.choice]
    seen = copy table
    table.set(Cell { row: move.row, column: move.column }, move.mark) catch _ { continue }
    expect progress.record(ids[move.choice], seen, table)
  }

  loaded = json.decode<Progress>(json.encode(progress))
  for index, table in tables { expect loaded.position(ids[index], table.clues) == table }
}

test "a puzzle isn't counted as solved just because every pole is placed" {
  id = PuzzleId { level: :lesson, number: 1 }
  var progress = Progress {}, table = Position(id.puzzle().clues)
  table.set(Cell { row: 0, column: 1 }, :south)
  table.set(Cell { row: 2, column: 1 }, :north)
  expect progress.record(id, Position(table.clues), table)
  expect not progress.has_solved(id)
}
