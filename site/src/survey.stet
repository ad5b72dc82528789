// Lists the ways to finish one row or column.
import ./grid { Cell, Line }
import ./physics { Layout, Piece, Sign, exact_total, has_sign, line_total, sign }
import ./position { Position }
import ./proofs/solutions { fits_after_prefix, is_never_refused }

// What a needle demands of the line that it's in.
pub data Demand { place: Int, lean: Sign }

pub fn Demand.is_met_by(self, way: [Piece]) -> Bool { sign(line_total(way, @place)) == @lean }

// `ways` keep to the marks and to the rules about poles. `fits` also meet every demand.
pub data Survey { demands: List<Demand>, ways: List<List<Piece>>, fits: List<List<Piece>> }

pub fn Survey.new(position: Position, line: Line) -> Survey {
  require 0 <= line.index < position.clues.size()
  claim every solution: Layout {
    if position.leads_to(solution) { result.fits.has(solution.line_values(line.axis, line.index)) }
  }

  demands = demands_on(position, line)
  ways = ways_to_finish(position, line)
  fits = ways.filter(way => meets_all(way, demands))
  Survey { demands, ways, fits }
}

// Finds demands that can't all be met with this piece in this place, and that would be if any one
// of them were dropped. It prefers one that does so alone.
pub fn Survey.conflict(self, place: Int, piece: Piece) -> List<Demand>? {
  claim result is none or every way in @fits { way.get(place) != piece }

  if @fits.any(way => way[place] == piece) { return none }
  for demand in @demands {
    if not @can_meet([demand], place, piece) { return [demand] }
  }

  var group = @demands
  for demand in @demands {
    others = group.filter(other => other != demand)
    if not @can_meet(others, place, piece) { group = others }
  }

  group
}

fn Survey.can_meet(self, demands: [Demand], place: Int, piece: Piece) -> Bool {
  @ways.any(way => way[place] == piece and meets_all(way, demands))
}

fn meets_all(way: [Piece], demands: [Demand]) -> Bool {
  claim result == satisfies(way, demands)

  demands.all(demand => demand.is_met_by(way))
}

spec fn satisfies(way: [Piece], demands: [Demand]) -> Bool {
  every demand in demands { has_sign(exact_total(way, demand.place), demand.lean) }
}

pub fn demands_on(position: Position, line: Line) -> List<Demand> {
  require 0 <= line.index < position.clues.size()
  claim every solution: Layout {
    if position.leads_to(solution) {
      satisfies(solution.line_values(line.axis, line.index), result)
    }
  }

  var demands = List<Demand>()
  for place in 0..position.clues.size() {
    needle = position.clues.needles.at(line.cell(place)) else continue
    demands.push(Demand { place, lean: needle.lean(line.axis) })
  }

  demands
}

fn ways_to_finish(position: Position, line: Line) -> List<List<Piece>> {
  require 0 <= line.index < position.clues.size()
  claim every solution: Layout {
    if position.leads_to(solution) { result.has(solution.line_values(line.axis, line.index)) }
  }

  (most_norths, most_souths) = (most(position, line, :north), most(position, line, :south))
  var ways: List<List<Piece>> = [[]]
  for place in 0..position.clues.size() {
    invariant every solution: Layout {
      if position.leads_to(solution) {
        ways.has(solution.line_values(line.axis, line.index)[..place])
      }
    }

    ways = lengthened(ways, choices(position, line.cell(place)), most_norths, most_souths)
    prove every solution: Layout {
      if position.leads_to(solution) {
        ways.has(solution.line_values(line.axis, line.index)[..place + 1])
      }
    } by {
      fits_after_prefix(position, solution, line, place)
    }
  }

  ways
}

// How many of a pole the line would have if it took all that are left.
fn most(position: Position, line: Line, pole: Piece) -> Int {
  count(position.layout.along(line), pole) + position.left(pole)
}

fn choices(position: Position, cell: Cell) -> List<Piece> {
  require position.layout.has(cell)
  claim every solution: Layout {
    if position.leads_to(solution) { result.has(solution.at(cell)) }
  } by {
    if position.is_open(cell) { is_never_refused(position, solution, cell) }
  }

  if position.mark(cell) is some(piece) { return [piece] }
  Piece.all.filter(piece => position.refusal(cell, piece) is none)
}

fn lengthened(
  ways: [List<Piece>],
  pieces: [Piece],
  most_norths: Int,
  most_souths: Int,
) -> List<List<Piece>> {
  claim every piece in pieces {
    every way in ways {
      if can_follow(way, piece, if piece == :north { most_norths } else { most_souths }) {
        result.has(way + [piece])
      }
    }
  }

  var longer = List<List<Piece>>()
  for piece in pieces {
    limit = if piece == :north { most_norths } else { most_souths }
    for way in ways {
      if can_follow(way, piece, limit) { longer.push(way + [piece]) }
    }
  }

  longer
}

fn can_follow(way: [Piece], piece: Piece, limit: Int) -> Bool {
  piece == :blank or (way.last() != piece and count(way, piece) < limit)
}

pub fn count(way: [Piece], pole: Piece) -> Int { way.count(piece => piece == pole) }
