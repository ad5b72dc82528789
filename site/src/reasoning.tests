import ./brute_force { solutions }
import ./clues { Clues }
import ./generator { Recipe, generate }
import ./lessons { sketched_clues }
import ./sketches { cell }
import ./survey { Demand }

fn objection_to(sketch: Str, name: Str, piece: Piece, skill: Skill) -> Objection? {
  Reasoner(Position(sketched_clues(sketch))).objection(cell(name), piece, skill)
}

test "a needle with one open cell in its row settles that cell" {
  found = Reasoner(Position(sketched_clues("oNo ... ..S"))).deduce(cell("B1"), :one_needle)
  conflict = Objection.conflict(:across, [Demand { place: 0, lean: -1 }])
  expect found == Deduction {
    cell: cell("B1"),
    piece: :north,
    objections: [(:blank, conflict), (:south, conflict)],
  }
}

test "two needles that point apart need a north pole between them, though neither does alone" {
  sketch = ".oNo. ..... ..... ..... S...."
  both: List<Demand> = [Demand { place: 1, lean: -1 }, Demand { place: 3, lean: 1 }]
  expect objection_to(sketch, "C1", :blank, :one_needle) is none
  expect objection_to(sketch, "C1", :blank, :whole_line) == :conflict(:across, both)
}

test "when two rows need the only two poles, a row with no needles is blank" {
  sketch = "oN. o.S ..."
  expect objection_to(sketch, "B3", :north, :whole_line) is none
  expect objection_to(sketch, "B3", :north, :counting) == :shortage(:across, :norths, [1, 0, 1])
  expect objection_to(sketch, "B3", :south, :counting) == :shortage(:across, :souths, [0, 1, 1])
  expect objection_to(sketch, "B3", :blank, :counting) is none
}

test "rows that could each use either pole still use up both" {
  expect objection_to("No. .oS ...", "A3", :north, :counting)
    == :shortage(:across, :both, [1, 1, 1])
}

test "even where clues have many solutions, none of them has a piece that was objected to" {
  hidden =
    generate(Recipe { size: 4, pairs: 2, skill: :counting, fewest_compasses: 6 }, each(0..40))
  compasses = hidden.solution.cells().filter(at => hidden.clues.has_compass(at))
  fewer = Clues(hidden.solution, compasses[2..])
  possible = solutions(fewer)
  expect possible.has(hidden.solution)

  reasoner = Reasoner(Position(fewer))
  for at in hidden.solution.cells() {
    for piece in Piece.all {
      if fewer.has_compass(at) or reasoner.objection(at, piece, :counting) is none { continue }
      expect possible.all(layout => layout.at(at) != piece)
    }
  }
}
