// Helpers that let tests draw a table as text.
import ./clues { Clues }
import ./grid { Cell, Grid }
import ./physics { Layout }

// Reads a name such as "B3".
pub fn cell(name: Str) -> Cell { Cell { row: Int(name[1] - '1'), column: Int(name[0] - 'A') } }

// Reads rows such as "N.. ... ..S".
pub fn layout(sketch: Str) -> Layout {
  rows = sketch.words().list()
  Grid.new(rows.size, at => match rows[at.row][at.column] {
    'N' => :north
    'S' => :south
    else => :blank
  })
}

// Reads a layout that has an "o" for each compass.
pub fn clues_of(sketch: Str) -> Clues {
  rows = sketch.words().list()
  hidden = layout(sketch)
  Clues(hidden, hidden.cells().filter(at => rows[at.row][at.column] == 'o'))
}
