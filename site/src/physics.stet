// The toy's physics. A force is a whole number, and is positive to the right or downward.
import ./grid { Axis, Cell, Grid, max_width }

// What a cell holds. A north pole pushes a needle's tip away, and a south pole pulls it closer.
pub type Piece = blank | north | south

pub type Pole = Piece where it != :blank

pub const poles = [Piece.north, Piece.south]

pub fn opposite(pole: Pole) -> Pole {
  if pole == :north { :south } else { :north }
}

pub type Layout = Grid<Piece>

pub type Sign = Int where -1 <= it <= 1

// A needle shows only the sign of each total.
pub data Needle { across: Sign, down: Sign }

pub fn Needle.lean(self, axis: Axis) -> Sign {
  if axis == :across { @across } else { @down }
}

pub fn Needle.is_balanced(self) -> Bool { @across == 0 and @down == 0 }

pub fn sign(total: Int) -> Sign {
  if total > 0 { 1 } else if total < 0 { -1 } else { 0 }
}

// A pole reaches the whole of its row and column, so it's down to 1 at the far edge of the table.
pub fn strength(size: Int, distance: Int) -> Int {
  require 0 < distance < size

  size - distance
}

// The force that a piece at one place in a line puts on a needle at another.
pub fn force(size: Int, piece: Piece, from: Int, to: Int) -> Int {
  require 0 <= from < size, 0 <= to < size

  push = if from < to {
    strength(size, to - from)
  } else if from > to {
    -strength(size, from - to)
  } else {
    0
  }

  match piece {
    :blank => 0
    :north => push
    :south => -push
  }
}

// The force that a whole line puts on one of its places. Nothing blocks a pole.
pub fn line_total(pieces: [Piece], place: Int) -> Int {
  require 0 <= place < pieces.size <= max_width
  claim never panics
  claim result == exact_total(pieces, place)
  claim result.abs() <= max_width * max_width

  var sum = 0
  for from, piece in pieces {
    invariant -from * max_width <= sum <= from * max_width

    sum += force(pieces.size, piece, from, place)
  }

  sum
}

pub fn total(layout: Layout, cell: Cell, axis: Axis) -> Int {
  require layout.has(cell)

  line_total(layout.along(cell.line(axis)), cell.place(axis))
}

// What a compass in this cell would show.
pub fn reading(layout: Layout, cell: Cell) -> Needle {
  require layout.has(cell)
  spec across = exact_total(layout.line_values(:across, cell.row), cell.column)
  spec down = exact_total(layout.line_values(:down, cell.column), cell.row)
  claim has_sign(across, result.across) and has_sign(down, result.down)
  claim result.is_balanced() == (across == 0 and down == 0)

  Needle { across: sign(total(layout, cell, :across)), down: sign(total(layout, cell, :down)) }
}

pub spec fn has_sign(number: Int, lean: Sign) -> Bool {
  (number > 0) == (lean > 0) and (number < 0) == (lean < 0)
}

// The same law, stated apart from the code that it checks.
pub spec fn exact_total(pieces: [Piece], place: Int) -> Int {
  range_list(0, pieces.size).sum(from => exact_force(pieces.size, pieces[from], place - from))
}

pub spec fn exact_force(size: Int, piece: Piece, offset: Int) -> Int {
  if piece == :blank or offset == 0 { return 0 }
  is_forward = (piece == :north) == (offset > 0)
  if is_forward { size - offset.abs() } else { offset.abs() - size }
}

pub proof fn strength_falls_by_one(size: Size, pole: Piece, from: Size, near: Size, far: Size) {
  require pole != :blank, from < size, near < size, far < size
  require near != from, (far - from).abs() == (near - from).abs() + 1
  claim force(size, pole, from, far).abs() == force(size, pole, from, near).abs() - 1
  claim force(size, pole, from, far) != 0
}

pub proof fn only_row_and_column_matter(a: Layout, b: Layout, cell: Cell) {
  require a.size() == b.size(), a.has(cell)
  require every column in 0..a.size() { a.rows[cell.row][column] == b.rows[cell.row][column] }
  require every row in 0..a.size() { a.rows[row][cell.column] == b.rows[row][cell.column] }

  claim if reading(a, cell) returns first and reading(b, cell) returns second { first == second }

  // A reading depends on just these two lines.
  prove a.along(cell.line(:across)) == b.along(cell.line(:across))
    and a.along(cell.line(:down)) == b.along(cell.line(:down))
}
