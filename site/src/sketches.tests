// Helpers that let tests draw a table as text.
import ./grid { Cell, Grid }
import ./physics { Layout }

// Reads a name such as "B3".
pub fn cell(name: Str) -> Cell { Cell { row: Int(name[1] - '1'), column: Int(name[0] - 'A') } }

// Reads rows such as "N.. ... ..S".
pub fn layout(sketch: Str) -> Layout {
  rows = sketch.words().list()
  Grid.new(rows.size, at => match rows[at.row][at.column] {
    'N' => :north
    'S' => :south
    else => :blank
  })
}
