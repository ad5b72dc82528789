import ./brute_force { solutions }
import ./lessons { sketched_layout }

expect PuzzleId.parse("tricky-12") == PuzzleId { level: :tricky, number: 12 }
expect PuzzleId.parse(each("", "tricky", "tricky-0", "tricky-1000", "tricky--1", "hard-1")) is none

test "a puzzle's name reads back" (id: PuzzleId) { expect PuzzleId.parse(id.slug()) == id }

test "trying every layout finds a puzzle's solution, and no other" {
  set_time_limit(120s)
  puzzle = PuzzleId { level: each(Level.gentle, Level.steady), number: each(1..=8) }.puzzle()
  expect solutions(puzzle.clues) == [puzzle.solution]
}

test "each level has the size and the poles of its recipe" {
  set_time_limit(120s)
  for level in Level.all[1..] {
    hidden = PuzzleId { level, number: 1 }.puzzle().solution
    expect hidden.size() == 3 + Int(level)
    expect hidden.count(:north) == 1 + Int(level) and hidden.count(:south) == 1 + Int(level)
  }
}

test "a lesson's only solution is the one that was sketched" {
  for index, lesson in course {
    puzzle = PuzzleId { level: :lesson, number: index + 1 }.puzzle()
    expect puzzle.solution == sketched_layout(lesson.sketch)
    expect solutions(puzzle.clues) == [puzzle.solution]
  }
}
