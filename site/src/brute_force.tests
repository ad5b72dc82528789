// A slow solver that tries every layout. It shares no rules with the code that it checks.
import ./clues { Clues }
import ./grid { Cell, Grid }
import ./physics { Layout, Piece }

pub fn solutions(clues: Clues) -> List<Layout> {
  size = clues.size()
  by_charge = [Piece.south, Piece.blank, Piece.north]
  completions(clues, [])
    .map(charges => Grid.new(size, at => by_charge[charges[at.row * size + at.column] + 1]))
}

// A charge is 1 for north, -1 for south and 0 for a blank. They're in reading order.
fn completions(clues: Clues, charges: List<Int>) -> List<List<Int>> {
  (size, next) = (clues.size(), charges.size)
  (row, column) = (next / size, next % size)
  if row > 0 and column == 0 and not row_agrees(clues, charges, row - 1) { return [] }
  if row == size {
    has_all_poles = charges.sum() == 0 and charges.count(it => it == 1) == clues.pairs
    return if has_all_poles and columns_agree(clues, charges) { [charges] } else { [] }
  }

  var found = completions(clues, charges + [0])
  if clues.has_compass(Cell { row, column }) { return found }
  for charge in [1, -1] {
    if charges.count(it => it == charge) == clues.pairs { continue }
    if column > 0 and charges[next - 1] == charge { continue }
    if row > 0 and charges[next - size] == charge { continue }
    found += completions(clues, charges + [charge])
  }

  found
}

fn row_agrees(clues: Clues, charges: [Int], row: Int) -> Bool {
  size = clues.size()
  for column, found in clues.needles.rows[row] {
    needle = found else continue
    if lean(charges[row * size..(row + 1) * size], column) != needle.across { return false }
  }

  true
}

fn columns_agree(clues: Clues, charges: [Int]) -> Bool {
  size = clues.size()
  clues.needles.cells().all(at => {
    needle = clues.needles.at(at) else return true
    lean(List.filled_by(size, row => charges[row * size + at.column]), at.row) == needle.down
  })
}

fn lean(charges: [Int], at: Int) -> Int {
  var sum = 0
  for before in 0..at { sum += charges[before] * (charges.size - at + before) }
  for after in at + 1..charges.size { sum -= charges[after] * (charges.size - after + at) }

  sum.clamp(-1, 1)
}
