import ./catalog { PuzzleId }

test "a damaged save can't put a note under a compass" {
  clues = PuzzleId { level: :lesson, number: 1 }.puzzle().clues
  expect spell(replay("nnss?xsN", clues)) == "xnxs.xxNx"
}
