import ./lessons { sketched_clues, sketched_layout }

expect Puzzle.solve(sketched_clues("oNo oo. .oS"), :whole_line)?.solution
  == sketched_layout(".N. ... ..S")

test "clues with two solutions aren't a puzzle" {
  expect Puzzle.solve(sketched_clues("oNo ... ..S"), :counting) is none
}

test "clues with no solution aren't a puzzle" {
  expect Puzzle.solve(Clues { ..sketched_clues("oNo ooo ooS"), pairs: each(0, 2) }, :counting)
    is none
}
