import ./catalog { PuzzleId }
import ./lessons { sketched_layout }

test "at each compass, the field points the way that the needle does" {
  puzzle = PuzzleId { level: :steady, number: each(1..=5) }.puzzle()
  smooth = Field(puzzle.solution)
  for cell in puzzle.solution.cells() {
    needle = puzzle.clues.needles.at(cell) else continue
    pull = smooth.at(center(cell))
    expect (pull.x.sign(), pull.y.sign()) == (F64(needle.across), F64(needle.down))
  }
}

test "filings lie along the row between two unlike poles, and are sparse where there's no field" {
  filings = scatter(sketched_layout("..... N...S ..... ..... ....."))
  between = filings.filter(it => 2.0 < it.start.x < 3.0 and 1.0 < it.start.y < 2.0)
  far_away = filings.filter(it => 2.0 < it.start.x < 3.0 and 3.5 < it.start.y < 4.5)
  expect between.all(it => (it.end.x - it.start.x).abs() > 2.0 * (it.end.y - it.start.y).abs())
  expect between.size > 4 * far_away.size > 0
}

test "close to a pole, the field runs out of a north and into a south" {
  smooth = Field(sketched_layout("..... .N.S. ..... ..... ....."))
  expect smooth.at(Vector { x: 1.5, y: 1.2 }).y < 0.0
    and smooth.at(Vector { x: 1.2, y: 1.5 }).x < 0.0
  expect smooth.at(Vector { x: 3.5, y: 1.2 }).y > 0.0
    and smooth.at(Vector { x: 3.8, y: 1.5 }).x < 0.0
}
