// Works out where iron filings would lie. Lengths are in cells, from the table's top left corner.
import math { tau }
import random { Rng }
import ./grid { Cell, Grid }
import ./physics { Layout, total }

pub data Vector { x: F64, y: F64 }

fn Vector.plus(self, other: Vector, times: F64) -> Vector {
  Vector { x: @x + other.x * times, y: @y + other.y * times }
}

fn Vector.length(self) -> F64 { (@x * @x + @y * @y).sqrt() }

fn center(cell: Cell) -> Vector { Vector { x: F64(cell.column) + 0.5, y: F64(cell.row) + 0.5 } }

// The toy's physics only gives a force at the center of each cell. This blends those, so that the
// filings agree with every needle.
pub type Field { totals: Grid<Vector>, charges: List<(Vector, F64)> }

pub fn Field.new(layout: Layout) -> Field {
  totals = Grid.new(layout.size(), cell => Vector {
    x: F64(total(layout, cell, :across)),
    y: F64(total(layout, cell, :down)),
  })

  poles = layout.cells().filter(cell => layout.at(cell) != :blank)
  charges = poles.map(cell => (center(cell), if layout.at(cell) == :north { 1.0 } else { -1.0 }))
  Field { totals, charges }
}

fn Field.width(self) -> F64 { F64(@totals.size()) }

pub fn Field.at(self, point: Vector) -> Vector {
  var sum = @blended(point)

  // Filings bristle round a pole. That fades out within one cell, so it never reaches a needle.
  for (pole, charge) in @charges {
    away = point.plus(pole, -1.0)
    distance = away.length()
    if 0.0 < distance < 1.0 {
      sum = sum.plus(away, charge * 3.0 * @width() * (1.0 - distance).powi(2) / distance.powi(2))
    }
  }

  sum
}

fn Field.blended(self, point: Vector) -> Vector {
  (column, across) = @between_centers(point.x)
  (row, down) = @between_centers(point.y)
  (above, below) = (@totals.rows[row], @totals.rows[row + 1])
  Vector { x: 0.0, y: 0.0 }
    .plus(above[column], (1.0 - across) * (1.0 - down))
    .plus(above[column + 1], across * (1.0 - down))
    .plus(below[column], (1.0 - across) * down)
    .plus(below[column + 1], across * down)
}

// The last center before a coordinate, and the share of the way from there to the next.
fn Field.between_centers(self, coordinate: F64) -> (Int, F64) {
  index = (coordinate - 0.5).floor().to_int_clamped(0, @totals.size() - 2)
  (index, (coordinate - 0.5 - F64(index)).clamp(0.0, 1.0))
}

pub data Filing { start: Vector, end: Vector }

const chain_count = 1100
const filings_per_chain = 9

pub fn scatter(layout: Layout) -> List<Filing> {
  field = Field(layout)
  var rng = random.new(1), filings = List<Filing>()
  for _ in 0..chain_count { filings.append(field.chain(edit rng)) }

  filings
}

// Filings cling to each other end to end, which is what draws the lines of a field.
fn Field.chain(self, edit rng: Rng) -> List<Filing> {
  var point = Vector { x: rng.float() * @width(), y: rng.float() * @width() }
  var filings = List<Filing>()
  sense = if rng.chance(0.5) { 1.0 } else { -1.0 }
  while filings.size < filings_per_chain
      and 0.0 <= point.x <= @width()
      and 0.0 <= point.y <= @width() {
    pull = @at(point)

    // Where the field is too weak to turn a filing, it lies alone, however it fell.
    is_loose = pull.length() < rng.float() * 0.6
    angle = if is_loose { rng.float() * tau } else { pull.y.atan2(pull.x) + rng.normal() * 0.08 }
    heading = Vector { x: angle.cos(), y: angle.sin() }
    length = sense * @width() * (0.005 + rng.float() * 0.012)
    filings.push(Filing { start: point, end: point.plus(heading, length) })
    if is_loose { break }
    point = point.plus(heading, length * 1.25)
  }

  filings
}
