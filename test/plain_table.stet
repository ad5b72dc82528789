// A slow, plain table for the referee. It shares no rules with the code that it checks.
import /site/src/grid { Axis, Cell, Grid, Line }
import /site/src/physics { Needle, Piece }
import /site/src/position { Position }

// An open cell has no charge yet.
pub data Table { needles: Grid<Needle?>, pairs: Int, charges: Grid<Int?> }

pub table charge_of(piece: Piece) -> Int {
  :blank => 0
  :north => 1
  :south => -1
}

pub fn Table.new(position: Position) -> Table {
  charges = Grid.new(position.clues.size(), cell => position.mark(cell).map(charge_of))
  Table { needles: position.clues.needles, pairs: position.clues.pairs, charges }
}

pub fn Table.supposing(self, cell: Cell, charge: Int) -> Table {
  var supposed = copy self
  supposed.charges.set(cell, charge)
  supposed
}

pub fn Table.left(self, charge: Int) -> Int { @pairs - @charges.count(charge) }

pub fn Table.marked(self, line: Line) -> List<Int> { @charges.along(line).map(it => it else 0) }

pub fn Table.needles_in(self, line: Line) -> List<Cell> {
  @needles.cells().filter(cell => cell.line(line.axis) == line and @needles.at(cell) is not none)
}

// Every legal way to fill a line's open cells.
pub fn Table.endings(self, line: Line) -> List<List<Int>> {
  var table = copy self, found = List<List<Int>>()
  table.try_endings(line, edit found)
  found
}

fn Table.try_endings(edit self, line: Line, edit found: List<List<Int>>) {
  place = @charges.along(line).find(none) else return found.push(@marked(line))
  cell = line.cell(place)
  for charge in [0, 1, -1] {
    if charge != 0 and not @accepts(cell, charge) { continue }
    @charges.set(cell, charge)
    @try_endings(line, edit found)
    @charges.set(cell, none)
  }
}

pub fn Table.accepts(self, cell: Cell, charge: Int) -> Bool {
  @left(charge) != 0 and not @touches(cell, charge)
}

fn Table.touches(self, cell: Cell, charge: Int) -> Bool {
  [(0, 1), (1, 0), (0, -1), (-1, 0)].any(((down, across)) => {
    side = Cell { row: cell.row + down, column: cell.column + across }
    @charges.has(side) and @charges.at(side) == charge
  })
}

// Whether a line that held these charges would turn one of its needles the way that it points.
pub fn Table.satisfies(self, charges: [Int], needle: Cell, axis: Axis) -> Bool {
  total(charges, needle.place(axis)).clamp(-1, 1) == @needles.at(needle)?.lean(axis)
}

pub fn total(charges: [Int], at: Int) -> Int {
  var sum = 0
  for before in 0..at { sum += charges[before] * (charges.size - at + before) }
  for after in at + 1..charges.size { sum -= charges[after] * (charges.size - after + at) }

  sum
}
