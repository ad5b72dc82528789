// Works out what one needle tells by itself, given the player's marks and notes.
import ./grid { Axis, Cell, Line }
import ./physics { Layout, Piece, Pole, exact_total, has_sign, line_total, poles, sign }
import ./position { Position }
import ./proofs/solutions { line_is_legal }
import ./survey { ways_to_finish }
import ./ways { is_legal }

// A legal way to finish the needle's row or column, which keeps the notes and satisfies the needle.
spec fn suits(position: Position, needle: Cell, axis: Axis, way: [Piece]) -> Bool {
  line = needle.line(axis)
  position.clues.needles.has(needle)
    and position.clues.needles.at(needle) is some(shown)
    and is_legal(position, line, way)
    and has_sign(exact_total(way, needle.place(axis)), shown.lean(axis))
    and every place in 0..way.size {
      position.layout.has(line.cell(place)) and position.note(line.cell(place)) != way[place]
    }
}

// Whether the cell is in the needle's row or column, and no way that suits it puts the pole there.
spec fn is_ruled_out(position: Position, needle: Cell, axis: Axis, cell: Cell, pole: Pole) -> Bool {
  cell.line(axis) == needle.line(axis) and every way: List<Piece> {
    if suits(position, needle, axis, way) { way.get(cell.place(axis)) != pole }
  }
}

// Pencils all that a needle rules out. Returns none if there's no way left to satisfy it.
pub fn ruled_out_by(position: Position, needle: Cell) -> Position? {
  require position.clues.needles.has(needle), position.clues.has_compass(needle)
  claim (result is not none) == every axis: Axis {
    any way: List<Piece> { suits(position, needle, axis, way) }
  }

  // It places no pole, and changes no mark. It adds just the notes that the needle calls for.
  claim if result is some(next) {
    identical(next.clues, position.clues) and identical(next.layout, position.layout)
  }

  claim if result is some(next) {
    every cell: Cell, pole: Pole {
      next.denies(cell, pole)
        == (position.denies(cell, pole)
          or (position.layout.has(cell)
            and position.is_open(cell)
            and any axis: Axis { is_ruled_out(position, needle, axis, cell, pole) }))
    }
  }

  // A player who has made no mistake is never led into one, or told of one.
  claim every solution: Layout {
    if position.leads_to(solution) and position.has_right_notes(solution) {
      result is some(next) and next.leads_to(solution) and next.has_right_notes(solution)
    }
  } by {
    solution_suits(position, solution, needle, :across)
    solution_suits(position, solution, needle, :down)
  }

  (row, column) = (ways_for(position, needle, :across), ways_for(position, needle, :down))
  if row.is_empty() or column.is_empty() { return none }
  var next = copy position
  pencil_line(edit next, needle.line(:across), row)
  pencil_line(edit next, needle.line(:down), column)
  next
}

fn ways_for(position: Position, needle: Cell, axis: Axis) -> List<List<Piece>> {
  claim every way: List<Piece> { result.has(way) == suits(position, needle, axis, way) }

  line = needle.line(axis)
  shown = position.clues.needles.at(needle) else panic("only a compass can rule poles out")
  ways_to_finish(position, line).filter(way => {
    sign(line_total(way, needle.place(axis))) == shown.lean(axis)
      and keeps_notes(position, line, way)
  })
}

fn keeps_notes(position: Position, line: Line, way: [Piece]) -> Bool {
  for place, piece in way {
    if position.note(line.cell(place)) == piece { return false }
  }

  true
}

fn pencil_line(edit position: Position, line: Line, ways: [List<Piece>]) {
  require 0 <= line.index < position.clues.size()
  claim identical(position.clues, old position.clues)
    and identical(position.layout, old position.layout)
  claim is_pencilled(position, old position, line, ways, position.clues.size())

  for place in 0..position.clues.size() {
    // The cells before this place are done, and no others have changed.
    invariant is_pencilled(position, old position, line, ways, place)

    for pole in poles {
      if ways.all(way => way[place] != pole) { position.add_note(line.cell(place), pole) }
    }
  }
}

// Whether the first cells of a line have gained just the notes that these ways call for.
spec fn is_pencilled(
  after: Position,
  before: Position,
  line: Line,
  ways: [List<Piece>],
  count: Int,
) -> Bool {
  every cell: Cell, pole: Pole {
    after.denies(cell, pole)
      == (before.denies(cell, pole)
        or (before.layout.has(cell)
          and before.is_open(cell)
          and cell.line(line.axis) == line
          and cell.place(line.axis) < count
          and every way in ways { way.get(cell.place(line.axis)) != pole }))
  }
}

// The solution's own line is one of the ways, so none of its poles is ruled out.
proof fn solution_suits(position: Position, solution: Layout, needle: Cell, axis: Axis) {
  require position.clues.needles.has(needle), position.clues.has_compass(needle)
  require position.leads_to(solution), position.has_right_notes(solution), solution.has(needle)
  claim suits(position, needle, axis, solution.line_values(axis, needle.line(axis).index))
  claim every cell: Cell, pole: Pole {
    if solution.has(cell) and is_ruled_out(position, needle, axis, cell, pole) {
      solution.at(cell) != pole
    }
  }

  line_is_legal(position, solution, needle.line(axis))
}
