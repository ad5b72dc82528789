// The marks and notes on a table partway through a game. No position can break the rules about
// where poles may stand, since `Position.set` is the only way to place one.
import ./clues { Clues }
import ./grid { Cell, Grid, Line }
import ./physics { Layout, Piece, Pole, exact_total, has_sign, opposite, reading }

// What's written in a cell. A note names the pole that isn't there, and a cross marks a blank.
type Writing = nothing | note(Pole) | cross

// `layout` has the poles that are marked, and is blank everywhere else.
pub type Position { pub readonly clues: Clues, pub readonly layout: Layout, writing: Grid<Writing> }
  claim @clues.allows(@layout) and @writing.size() == @layout.size()
  claim @layout.exact_count(:north) <= @clues.pairs and @layout.exact_count(:south) <= @clues.pairs
  // No note shares its cell with a pole or a compass.
  claim every cell: Cell {
    if @layout.has(cell) and @writing.at(cell) != :nothing {
      @layout.at(cell) == :blank and not @clues.has_compass(cell)
    }
  }

pub type Refusal = compass | beside(Cell) | none_left

pub fn Position.new(clues: Clues) -> Position {
  claim identical(result.clues, clues)
  claim every cell: Cell {
    if result.layout.has(cell) {
      result.is_open(cell) != clues.has_compass(cell) and result.note(cell) is none
    }
  }

  size = clues.size()
  Position {
    clues,
    layout: Grid.filled(size, Piece.blank),
    writing: Grid.filled(size, Writing.nothing),
  }
}

// Returns none for a cell that's still open, even if it has a note. A compass's cell counts as a
// blank.
pub fn Position.mark(self, cell: Cell) -> Piece? {
  require @layout.has(cell)

  piece = @layout.at(cell)
  if piece != :blank or @writing.at(cell) is :cross or @clues.has_compass(cell) {
    piece
  } else {
    none
  }
}

pub fn Position.is_open(self, cell: Cell) -> Bool {
  require @layout.has(cell)

  @mark(cell) is none
}

// The pole that a cell's note rules out.
pub fn Position.note(self, cell: Cell) -> Pole? {
  require @layout.has(cell)
  claim result is none or @is_open(cell)

  if @writing.at(cell) is :note(pole) { pole } else { none }
}

// Whether the player has written that this pole isn't here. A blank counts as both notes.
pub spec fn Position.denies(self, cell: Cell, pole: Pole) -> Bool {
  @layout.has(cell) and (@note(cell) == pole or @mark(cell) == :blank)
}

pub spec fn Position.differs_only_at(self, earlier: Position, cell: Cell) -> Bool {
  identical(@clues, earlier.clues) and every other: Cell {
    if @layout.has(other) and other != cell {
      @mark(other) == earlier.mark(other) and @note(other) == earlier.note(other)
    }
  }
}

pub fn Position.left(self, pole: Piece) -> Int { @clues.pairs - @layout.count(pole) }

pub spec fn Position.accepts(self, cell: Cell, piece: Piece) -> Bool {
  require @layout.has(cell)

  if @clues.has_compass(cell) { return false }
  if piece == :blank or piece == @layout.at(cell) { return true }
  @layout.exact_count(piece) < @clues.pairs and every other: Cell {
    if @layout.has(other) and cell.shares_side(other) { @layout.at(other) != piece }
  }
}

// Whether the cell has this mark already, or is open and would take it.
pub spec fn Position.may_hold(self, cell: Cell, piece: Piece) -> Bool {
  if not @layout.has(cell) { return false }
  if @mark(cell) is some(marked) { marked == piece } else { @accepts(cell, piece) }
}

pub spec fn Refusal.is_true(self, position: Position, cell: Cell, piece: Piece) -> Bool {
  require position.layout.has(cell)

  layout = position.layout
  not position.accepts(cell, piece) and match self {
    :compass => position.clues.has_compass(cell)
    :beside(other) => layout.has(other) and cell.shares_side(other) and layout.at(other) == piece
    :none_left => layout.exact_count(piece) == position.clues.pairs
  }
}

pub fn Position.refusal(self, cell: Cell, piece: Piece) -> Refusal? {
  require @layout.has(cell)
  claim (result is none) == @accepts(cell, piece)
  claim if result is some(refusal) { refusal.is_true(self, cell, piece) }

  if @clues.has_compass(cell) { return :compass }
  if piece == :blank or piece == @layout.at(cell) { return none }
  if @layout.neighbor_with(cell, piece) is some(other) { return :beside(other) }
  if @left(piece) == 0 { :none_left } else { none }
}

// Marks a cell, or opens it again if the mark is none. Either way, its note goes.
pub fn Position.set(edit self, cell: Cell, mark: Piece?) {
  require @layout.has(cell)
  claim succeeds == (old self).accepts(cell, mark else :blank)
  claim @differs_only_at(old self, cell)
  claim if fails { identical(self, old self) } else { @mark(cell) == mark and @note(cell) is none }

  piece = mark else :blank
  if @refusal(cell, piece) is some(refusal) { fail refusal }
  @layout.set(cell, piece)
  @writing.set(cell, if mark == :blank { :cross } else { :nothing })
}

// Adds a note, unless the cell has a mark. The second note makes a blank.
pub fn Position.add_note(edit self, cell: Cell, pole: Pole) {
  require @layout.has(cell)
  claim identical(@layout, old @layout) and @differs_only_at(old self, cell)
  claim if old @is_open(cell) {
    every it: Pole {
      @denies(cell, it) == (it == pole or (old self).denies(cell, it))
    }
  } else {
    identical(self, old self)
  }

  if not @is_open(cell) { return }
  @writing.set(cell, if @note(cell) == opposite(pole) { :cross } else { :note(pole) })
}

// Adds a note, or takes it back if it's there already. Returns false if the cell has a pole.
pub fn Position.toggle_note(edit self, cell: Cell, pole: Pole) -> Bool {
  require @layout.has(cell), @clues.needles.has(cell), not @clues.has_compass(cell)
  claim identical(@layout, old @layout) and @differs_only_at(old self, cell)
  claim result == (@layout.at(cell) == :blank)
  claim if result {
    every it: Pole {
      (@denies(cell, it) != (old self).denies(cell, it)) == (it == pole)
    }
  } else {
    identical(self, old self)
  }

  if @layout.at(cell) != :blank { return false }
  match @writing.at(cell) {
    :cross => @writing.set(cell, :note(opposite(pole)))
    :note(noted) if noted == pole => @writing.set(cell, :nothing)
    else => @add_note(cell, pole)
  }

  true
}

// Whether the marked poles alone would turn this cell's needle the way that it points.
pub fn Position.explains(self, cell: Cell) -> Bool {
  require @layout.has(cell)
  claim result
    == (@clues.needles.at(cell) is some(needle)
      and has_sign(exact_total(@layout.line_values(:across, cell.row), cell.column), needle.across)
      and has_sign(exact_total(@layout.line_values(:down, cell.column), cell.row), needle.down))

  @clues.needles.at(cell) == reading(@layout, cell)
}

// Blanks are only an aid, so they needn't be marked.
pub fn Position.is_solved(self) -> Bool {
  claim result == @clues.is_solved_by(@layout)

  @left(:north) == 0
    and @left(:south) == 0
    and @layout.cells().all(cell => not @clues.has_compass(cell) or @explains(cell))
}

// Whether a layout solves the puzzle and keeps every mark that has been made.
pub spec fn Position.leads_to(self, solution: Layout) -> Bool {
  @clues.is_solved_by(solution) and every cell: Cell {
    if solution.has(cell) and @mark(cell) is some(piece) { solution.at(cell) == piece }
  }
}

// Whether no note rules out a pole that this layout has.
pub spec fn Position.has_right_notes(self, solution: Layout) -> Bool {
  every cell: Cell {
    if @layout.has(cell) and solution.has(cell) and @note(cell) is some(pole) {
      solution.at(cell) != pole
    }
  }
}

pub spec fn Position.is_solvable(self) -> Bool {
  any solution: Layout { @leads_to(solution) }
}

pub spec fn Position.rules_out(self, cell: Cell, piece: Piece) -> Bool {
  @layout.has(cell) and every solution: Layout {
    if @leads_to(solution) { solution.at(cell) != piece }
  }
}

pub spec fn Position.forces(self, cell: Cell, piece: Piece) -> Bool {
  @layout.has(cell) and every solution: Layout {
    if @leads_to(solution) { solution.at(cell) == piece }
  }
}
