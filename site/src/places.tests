expect after([], PuzzleId { level: :lesson, number: 6 }) == PuzzleId { level: :gentle, number: 1 }
expect after([], PuzzleId { level: :fiendish, number: 999 }) is none
