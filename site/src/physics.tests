import ./lessons { sketched_layout }
import ./sketches { cell }

test "a north pole pushes, and is one weaker with each cell" {
  row: List<Piece> = [:blank, :north, :blank, :blank, :blank]
  expect List.filled_by(5, place => line_total(row, place)) == [-4, 0, 4, 3, 2]
}

test "a south pole pulls, all the way to the far edge" {
  row: List<Piece> = [:south, :blank, :blank, :blank]
  expect List.filled_by(4, place => line_total(row, place)) == [0, -3, -2, -1]
}

test "a pole does nothing outside its row and column" {
  expect reading(sketched_layout("N.S ... S.N"), cell("B2")).is_balanced()
}

test "a needle shows signs, however lopsided the totals are" {
  pieces = sketched_layout(".S... ..... ..... ..... N....")
  expect (total(pieces, cell("A1"), :across), total(pieces, cell("A1"), :down)) == (4, -1)
  expect reading(pieces, cell("A1")) == Needle { across: 1, down: -1 }
}

test "two far poles can balance a near one, which doesn't block them" {
  pieces = sketched_layout("..NS.S ...... ...... ...... ...... ......")
  expect reading(pieces, cell("A1")).is_balanced()
  expect reading(pieces, cell("B1")) == Needle { across: 1, down: 0 }
}
