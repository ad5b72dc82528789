// What a player is told, and what counts as solving it.
import ./grid { Cell, Grid }
import ./physics { Layout, Needle, Piece, exact_total, has_sign, reading }

// The table hides `pairs` north poles, and as many south poles.
pub data Clues { needles: Grid<Needle?>, pairs: Size }

// Puts compasses on a layout, and tells what they show.
pub fn Clues.new(layout: Layout, compasses: [Cell]) -> Clues {
  needles = Grid.new(layout.size(), cell => if compasses.has(cell) {
    some(reading(layout, cell))
  } else {
    none
  })

  Clues { needles, pairs: layout.count(:north) }
}

pub fn Clues.size(self) -> Size { @needles.size() }

pub fn Clues.has_compass(self, cell: Cell) -> Bool {
  require @needles.has(cell)

  @needles.at(cell) is not none
}

// The rules about where poles may stand, which hold all through a game.
pub spec fn Clues.allows(self, layout: Layout) -> Bool {
  layout.size() == @size() and like_poles_are_apart(layout) and every cell: Cell {
    if layout.has(cell) and @has_compass(cell) { layout.at(cell) == :blank }
  }
}

pub spec fn like_poles_are_apart(layout: Layout) -> Bool {
  every a: Cell, b: Cell {
    if layout.has(a) and layout.has(b) and a.shares_side(b) {
      layout.at(a) == :blank or layout.at(a) != layout.at(b)
    }
  }
}

pub spec fn Clues.is_solved_by(self, layout: Layout) -> Bool {
  @allows(layout)
    and layout.exact_count(:north) == @pairs
    and layout.exact_count(:south) == @pairs
    and every cell: Cell {
      if layout.has(cell) and @needles.at(cell) is some(needle) {
        has_sign(exact_total(layout.line_values(:across, cell.row), cell.column), needle.across)
          and has_sign(exact_total(layout.line_values(:down, cell.column), cell.row), needle.down)
      }
    }
}
