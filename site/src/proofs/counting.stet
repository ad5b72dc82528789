// Lemmas about counting the poles in a layout, line by line.
import ../grid { Axis, Cell }
import ../physics { Layout, Piece }

pub spec fn line_counts(layout: Layout, axis: Axis, pole: Piece) -> List<Int> {
  claim result.size == layout.size()
  claim every index in 0..layout.size() {
    result[index] == layout.line_values(axis, index).count(piece => piece == pole)
  }

  if axis == :across {
    layout.rows.map(row => row.count(piece => piece == pole))
  } else {
    range_list(0, layout.size()).map(index => layout.rows.count(row => row[index] == pole))
  }
}

pub proof fn lines_add_up(layout: Layout, axis: Axis, pole: Piece) {
  claim line_counts(layout, axis, pole).sum() == layout.exact_count(pole)

  if axis == :down {
    sum_by_rows_or_columns(
      layout.rows,
      range_list(0, layout.size()),
      (row, index) => Int(row.get(index) == pole),
      row => row.count(piece => piece == pole),
      index => layout.rows.count(row => row.get(index) == pole),
    )
    prove line_counts(layout, axis, pole)
      == range_list(0, layout.size()).map(index => layout.rows.count(row => row.get(index) == pole))
  }
}

// If no number goes down, then none goes up by more than their sum does.
pub proof fn gains_add_up(before: [Int], after: [Int]) {
  require before.size == after.size, every i in 0..before.size { before[i] <= after[i] }
  claim before.sum() <= after.sum()
  claim every i in 0..before.size { after[i] - before[i] <= after.sum() - before.sum() }

  if before.size > 0 {
    gains_add_up(before[..before.size - 1], after[..after.size - 1])
  }
}

pub proof fn added_poles_count(before: [Piece], after: [Piece], pole: Piece) {
  require before.size == after.size,
    every i in 0..before.size { before[i] != pole or after[i] == pole }

  spec gain = after.count(piece => piece == pole) - before.count(piece => piece == pole)
  claim gain >= 0
  claim every i in 0..before.size {
    if before[i] != pole and after[i] == pole { gain > 0 }
  }

  if before.size > 0 {
    added_poles_count(before[..before.size - 1], after[..after.size - 1], pole)
  }
}

// If a later layout keeps all of one kind of pole, and has another at this cell, then it has more.
pub proof fn has_more_poles(earlier: Layout, later: Layout, added: Cell) {
  require earlier.size() == later.size(), later.has(added)

  spec pole = later.at(added)

  require earlier.at(added) != pole
  require every cell: Cell {
    if later.has(cell) and earlier.at(cell) == pole { later.at(cell) == pole }
  }

  claim earlier.exact_count(pole) < later.exact_count(pole)

  spec before = line_counts(earlier, :across, pole)
  spec after = line_counts(later, :across, pole)

  // No row has fewer, and the cell's own row has more.
  prove every row in 0..later.size() {
    before[row] <= after[row] and (row != added.row or before[row] < after[row])
  } by {
    prove every column in 0..later.size() {
      earlier.rows[row][column] != pole or later.rows[row][column] == pole
    } by {
      prove earlier.at(Cell { row, column }) != pole or later.at(Cell { row, column }) == pole
    }
  }
}

pub proof fn within_both(needs: [Int], a: [Int], b: [Int]) {
  require needs.size == a.size == b.size, every i in 0..needs.size { needs[i] <= a[i] + b[i] }
  claim needs.sum() <= a.sum() + b.sum()

  last = needs.size - 1
  if last >= 0 { within_both(needs[..last], a[..last], b[..last]) }
}

pub proof fn sum_of_both(both: [Int], a: [Int], b: [Int]) {
  require both.size == a.size == b.size, every i in 0..both.size { both[i] == a[i] + b[i] }
  claim both.sum() == a.sum() + b.sum()

  last = both.size - 1
  if last >= 0 { sum_of_both(both[..last], a[..last], b[..last]) }
}
