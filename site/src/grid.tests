import ./lessons { sketched_layout }
import ./sketches { cell }

expect Cell { row: 2, column: 1 }.name() == "B3"
expect cell("B3").line(:across).name() == "row 3"
expect cell("B3").line(:down).name() == "column B"

test "rows are read from the left, and columns from the top" {
  names = Grid.new(3, at => at.name())
  expect names.along(cell("B3").line(:across)) == ["A3", "B3", "C3"]
  expect names.along(cell("B3").line(:down)) == ["B1", "B2", "B3"]
}

test "neighbors share a side, and don't wrap round an edge" {
  pieces = sketched_layout("..N ... ...")
  beside = pieces.cells().filter(at => pieces.neighbor_with(at, :north) == cell("C1"))
  expect beside == [cell("B1"), cell("C2")]
}
