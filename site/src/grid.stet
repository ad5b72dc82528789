// Square grids, and the cells and lines that they're made of.

// A column is named by one letter.
pub const max_width = 26

pub table Axis | line_noun: Str {
  across       | "row"
  down         | "column"
}

// Rows count from the top, and columns from the left.
pub data Cell { row: Int, column: Int }

// A row runs across, and a column runs down.
pub data Line { axis: Axis, index: Int }

pub fn Cell.line(self, axis: Axis) -> Line {
  Line { axis, index: if axis == :across { @row } else { @column } }
}

// How far along its row or its column the cell is.
pub fn Cell.place(self, axis: Axis) -> Int {
  if axis == :across { @column } else { @row }
}

pub spec fn Cell.shares_side(self, other: Cell) -> Bool {
  (@row - other.row).abs() + (@column - other.column).abs() == 1
}

// Whether a straight run along a row or a column passes through the cell, or ends there.
pub fn Cell.is_on_run(self, from: Cell, to: Cell) -> Bool {
  Axis.all.any(axis => {
    (start, end) = (from.place(axis), to.place(axis))
    @line(axis) == from.line(axis)
      and @line(axis) == to.line(axis)
      and min(start, end) <= @place(axis) <= max(start, end)
  })
}

// A name such as "B3", for the second column and the third row.
pub fn Cell.name(self) -> Text { @line(:down).label() + @line(:across).label() }

pub fn Line.cell(self, place: Int) -> Cell {
  match @axis {
    :across => Cell { row: @index, column: place }
    :down => Cell { row: place, column: @index }
  }
}

pub fn Line.label(self) -> Text {
  match @axis {
    :across => "{@index + 1}"
    :down => "{Char(u8('A' + @index))}"
  }
}

pub fn Line.name(self) -> Text { "{@axis.line_noun} {@label()}" }

pub type Grid<T: Copy + Equal + Owned> { pub readonly rows: List<List<T>> }
  claim every row in @rows { row.size == @rows.size }
  claim @rows.size <= max_width

pub fn Grid.new<T: Copy + Equal + Owned>(size: Size, value_at: fn(Cell) -> T) -> Grid<T> {
  require size <= max_width

  Grid {
    rows: List.filled_by(size, row => List.filled_by(size, column => value_at(Cell {
      row,
      column,
    }))),
  }
}

pub fn Grid.filled<T: Copy + Equal + Owned>(size: Size, value: T) -> Grid<T> {
  require size <= max_width

  Grid { rows: List.filled(size, List.filled(size, value)) }
}

pub fn Grid.size(self) -> Size { @rows.size }

pub fn Grid.has(self, cell: Cell) -> Bool { 0 <= cell.row < @size() and 0 <= cell.column < @size() }

pub fn Grid.at(self, cell: Cell) -> read T {
  require @has(cell)

  @rows[cell.row][cell.column]
}

pub fn Grid.set(edit self, cell: Cell, value: T) {
  from value
  require @has(cell)
  claim @size() == old @size() and identical(@at(cell), value)
  claim every other: Cell {
    if @has(other) and other != cell { identical(@at(other), (old self).at(other)) }
  }

  claim every counted: T {
    @exact_count(counted) + Int(old @at(cell) == counted)
      == (old self).exact_count(counted) + Int(value == counted)
  }

  @rows[cell.row][cell.column] = value
}

pub fn Grid.replacing(self, cell: Cell, value: T) -> Grid<T> {
  require @has(cell)
  claim result.size() == @size() and identical(result.at(cell), value)
  claim every other: Cell {
    if @has(other) and other != cell { identical(result.at(other), @at(other)) }
  }

  var changed = copy self
  changed.set(cell, value)
  changed
}

pub fn Grid.along(self, line: Line) -> List<T> {
  require 0 <= line.index < @size()
  claim never panics
  claim result.size == @size()
  claim every place in 0..@size() { identical(result[place], @at(line.cell(place))) }
  claim identical(result, @line_values(line.axis, line.index))

  List.filled_by(@size(), place => @at(line.cell(place)))
}

pub spec fn Grid.line_values(self, axis: Axis, index: Int) -> List<T> {
  require 0 <= index < @size()

  if axis == :across { @rows[index] } else { @rows.map(row => row[index]) }
}

pub fn Grid.count(self, value: T) -> Int {
  claim result == @exact_count(value)

  @rows.sum(row => row.count(other => other == value))
}

// Claims count with this, since it can't overflow.
pub spec fn Grid.exact_count(self, value: T) -> Int {
  @rows.sum(row => row.count(other => other == value))
}

// Every cell, in reading order.
pub fn Grid.cells(self) -> List<Cell> {
  claim every cell: Cell { result.has(cell) == @has(cell) }

  var cells = List<Cell>()
  for row in 0..@size() {
    invariant every cell: Cell { cells.has(cell) == (@has(cell) and cell.row < row) }

    for column in 0..@size() {
      invariant every cell: Cell {
        cells.has(cell) == (@has(cell) and (cell.row, cell.column) < (row, column))
      }

      cells.push(Cell { row, column })
    }
  }

  cells
}

// Finds a cell that shares a side with this one and holds the value.
pub fn Grid.neighbor_with(self, cell: Cell, value: T) -> Cell? {
  require @has(cell)

  Cell { row, column } = cell
  sides = [
    Cell { row: row - 1, column },
    Cell { row, column: column - 1 },
    Cell { row, column: column + 1 },
    Cell { row: row + 1, column },
  ]
  sides.first_where(side => @has(side) and @at(side) == value)
}
