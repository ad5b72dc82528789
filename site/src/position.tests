import ./lessons { sketched_clues }
import ./sketches { cell }

const sketch = "No.S .o.. ..o. S..N"

test "like poles can't share a side, though they can share a corner" {
  var position = Position(sketched_clues(sketch))
  position.set(cell("C1"), :north)
  expect position.set(cell("C2"), :north) fails Refusal.beside(Cell { row: 0, column: 2 })
  position.set(cell("C2"), :south)
  position.set(cell("D2"), :north)
}

test "poles run out, and come back when they're taken off" {
  var position = Position(sketched_clues(sketch))
  position.set(cell("A1"), :south)
  position.set(cell("A3"), :south)
  position.set(cell("A3"), :south)
  expect position.set(cell("D4"), :south) fails Refusal.none_left
  position.set(cell("A3"), :north)
  expect (position.left(:north), position.left(:south)) == (1, 1)
}

test "a compass can't be marked" {
  var position = Position(sketched_clues(sketch))
  expect position.set(cell("B1"), each(Piece.blank, Piece.north)) fails Refusal.compass
}

test "a table is solved by its poles, with no blanks marked" {
  var position = Position(sketched_clues(sketch))
  position.set(cell("A1"), :north)
  position.set(cell("D1"), :south)
  expect position.explains(cell("B1")) and not position.is_solved()
  position.set(cell("A4"), :south)
  position.set(cell("D3"), :north)
  expect not position.explains(cell("C3")) and not position.is_solved()
  position.set(cell("D3"), none)
  position.set(cell("D4"), :north)
  expect position.is_solved()
}

test "a blank counts as both notes" {
  (first, second) = each((Piece.north, Piece.south), (Piece.south, Piece.north))
  var position = Position(sketched_clues(sketch))
  at = cell("A1")
  expect position.toggle_note(at, first) and position.note(at) == first and position.is_open(at)
  expect position.toggle_note(at, second) and position.note(at) is none

  var marked = Position(position.clues)
  marked.set(at, :blank)
  expect position == marked
  expect position.toggle_note(at, first) and position.note(at) == second and position.is_open(at)
  expect position.toggle_note(at, second) and position == Position(position.clues)
}

test "adding a note takes nothing back, and leaves marks and compasses alone" {
  var position = Position(sketched_clues(sketch))
  position.set(cell("A1"), :south)
  position.set(cell("C1"), :blank)
  position.add_note(cell("D1"), :north)
  before = copy position
  for name in "A1 B1 C1 D1".words() { position.add_note(cell(name), :north) }
  expect not position.toggle_note(cell("A1"), :north)
  expect position == before
}

test "any mark replaces a note, unless it's refused" {
  var position = Position(sketched_clues(sketch))
  position.set(cell("C1"), :south)
  position.add_note(cell("D1"), :north)
  expect position.set(cell("D1"), :south) fails Refusal.beside(_)
  expect position.note(cell("D1")) == :north
  position.set(cell("D1"), each(some(Piece.north), some(Piece.blank), none))
  expect position.note(cell("D1")) is none
}
