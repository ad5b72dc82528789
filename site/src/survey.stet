// Lists the ways to finish one row or column.
import ./grid { Cell, Line }
import ./physics { Piece, Sign, line_total, sign }
import ./position { Position }

// What a needle demands of the line that it's in.
pub data Demand { place: Int, lean: Sign }

pub fn Demand.is_met_by(self, way: [Piece]) -> Bool { sign(line_total(way, @place)) == @lean }

// `ways` keep to the marks and to the rules about poles. `fits` also meet every demand.
pub data Survey { demands: List<Demand>, ways: List<List<Piece>>, fits: List<List<Piece>> }

pub fn Survey.new(position: Position, line: Line) -> Survey {
  demands = demands_on(position, line)
  ways = ways_to_finish(position, line)
  fits = ways.filter(way => meets_all(way, demands))
  Survey { demands, ways, fits }
}

// Finds demands that can't all be met with this piece in this place, and that would be if any one
// of them were dropped. It prefers one that does so alone.
pub fn Survey.conflict(self, place: Int, piece: Piece) -> List<Demand>? {
  if @fits.any(way => way[place] == piece) { return none }
  for demand in @demands {
    if not @can_meet([demand], place, piece) { return [demand] }
  }

  var group = @demands
  for demand in @demands {
    others = group.filter(other => other != demand)
    if not @can_meet(others, place, piece) { group = others }
  }

  group
}

fn Survey.can_meet(self, demands: [Demand], place: Int, piece: Piece) -> Bool {
  @ways.any(way => way[place] == piece and meets_all(way, demands))
}

fn meets_all(way: [Piece], demands: [Demand]) -> Bool {
  demands.all(demand => demand.is_met_by(way))
}

pub fn demands_on(position: Position, line: Line) -> List<Demand> {
  var demands = List<Demand>()
  for place in 0..position.clues.size() {
    needle = position.clues.needles.at(line.cell(place)) else continue
    demands.push(Demand { place, lean: needle.lean(line.axis) })
  }

  demands
}

fn ways_to_finish(position: Position, line: Line) -> List<List<Piece>> {
  (most_norths, most_souths) = (most(position, line, :north), most(position, line, :south))
  var ways: List<List<Piece>> = [[]]
  for place in 0..position.clues.size() {
    ways = lengthened(ways, choices(position, line.cell(place)), most_norths, most_souths)
  }

  ways
}

// How many of a pole the line would have if it took all that are left.
fn most(position: Position, line: Line, pole: Piece) -> Int {
  count(position.layout.along(line), pole) + position.left(pole)
}

fn choices(position: Position, cell: Cell) -> List<Piece> {
  if position.mark(cell) is some(piece) { return [piece] }
  Piece.all.filter(piece => position.refusal(cell, piece) is none)
}

fn lengthened(
  ways: [List<Piece>],
  pieces: [Piece],
  most_norths: Int,
  most_souths: Int,
) -> List<List<Piece>> {
  var longer = List<List<Piece>>()
  for piece in pieces {
    limit = if piece == :north { most_norths } else { most_souths }
    for way in ways {
      if can_follow(way, piece, limit) { longer.push(way + [piece]) }
    }
  }

  longer
}

fn can_follow(way: [Piece], piece: Piece, limit: Int) -> Bool {
  piece == :blank or (way.last() != piece and count(way, piece) < limit)
}

pub fn count(way: [Piece], pole: Piece) -> Int { way.count(piece => piece == pole) }
