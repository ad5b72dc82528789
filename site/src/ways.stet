// What it means to finish one row or column. The claims about hints are stated in these terms,
// since a hint argues about a piece that no solution has.
import ./grid { Line }
import ./physics { Piece, exact_total, has_sign }
import ./position { Position }

// A legal way keeps the marks, and breaks no rule about where poles may stand.
pub spec fn is_legal(position: Position, line: Line, way: [Piece]) -> Bool {
  way.size == position.clues.size() and is_legal_so_far(position, line, way)
}

pub spec fn is_legal_so_far(position: Position, line: Line, way: [Piece]) -> Bool {
  opaque
  0 <= line.index < position.clues.size()
    and way.count(piece => piece == :north) <= most_possible(position, line, :north)
    and way.count(piece => piece == :south) <= most_possible(position, line, :south)
    and (every place in 0..way.size { position.may_hold(line.cell(place), way[place]) })
    and every place in 1..way.size { way[place] == :blank or way[place] != way[place - 1] }
}

// How many of a pole the line would have if it took all that are left.
pub spec fn most_possible(position: Position, line: Line, pole: Piece) -> Int {
  require 0 <= line.index < position.layout.size()

  marked = position.layout.line_values(line.axis, line.index).count(piece => piece == pole)
  marked + position.clues.pairs - position.layout.exact_count(pole)
}

// A fit is a legal way that also satisfies every needle in the line.
pub spec fn is_fit(position: Position, line: Line, way: [Piece]) -> Bool {
  opaque
  is_legal(position, line, way) and every place in 0..way.size {
    if position.clues.needles.at(line.cell(place)) is some(needle) {
      has_sign(exact_total(way, place), needle.lean(line.axis))
    }
  }
}
