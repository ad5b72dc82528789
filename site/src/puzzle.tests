import ./sketches { clues_of, layout }

expect Puzzle.solve(clues_of("oNo oo. .oS"), :whole_line)?.solution == layout(".N. ... ..S")

test "clues with two solutions aren't a puzzle" {
  expect Puzzle.solve(clues_of("oNo ... ..S"), :counting) is none
}

test "clues with no solution aren't a puzzle" {
  expect Puzzle.solve(Clues { ..clues_of("oNo ooo ooS"), pairs: each(0, 2) }, :counting) is none
}
