// Lists the ways to finish one row or column.
import ./grid { Cell, Line, max_width }
import ./physics { Layout, Piece, Sign, exact_total, has_sign, line_total, sign }
import ./position { Position }
import ./proofs/solutions { solution_fits }
import ./ways { is_fit, is_legal, is_legal_so_far, most_possible }

// What a needle demands of the line that it's in.
pub data Demand { place: Int, lean: Sign }

pub fn Demand.is_met_by(self, way: [Piece]) -> Bool {
  require 0 <= @place < way.size <= max_width

  sign(line_total(way, @place)) == @lean
}

// `ways` keep to the marks and to the rules about poles. `fits` also meet every demand.
pub data Survey { demands: List<Demand>, ways: List<List<Piece>>, fits: List<List<Piece>> }

pub spec fn Survey.describes(self, position: Position, line: Line) -> Bool {
  are_made_on(position, line, @demands)
    and (every way: List<Piece> { @ways.has(way) == is_legal(position, line, way) })
    and (every way: List<Piece> { @fits.has(way) == is_fit(position, line, way) })
    and every way in @ways {
      if satisfies(way, @demands) { @fits.has(way) }
    }
}

// Whether each of the demands comes from a needle in the line.
pub spec fn are_made_on(position: Position, line: Line, demands: [Demand]) -> Bool {
  every demand in demands {
    position.layout.has(line.cell(demand.place))
      and position.clues.needles.at(line.cell(demand.place))?.lean(line.axis) == demand.lean
  }
}

pub fn Survey.new(position: Position, line: Line) -> Survey {
  require 0 <= line.index < position.clues.size()
  claim never panics
  claim every solution: Layout {
    if position.leads_to(solution) { result.fits.has(solution.line_values(line.axis, line.index)) }
  } by {
    solution_fits(position, solution, line)
  }

  claim result.describes(position, line)

  demands = demands_on(position, line)
  ways = ways_to_finish(position, line)
  fits = that_meet(ways, demands)
  Survey { demands, ways, fits }
}

fn that_meet(ways: [List<Piece>], demands: [Demand]) -> List<List<Piece>> {
  proved require every way in ways { can_judge(way, demands) }
  claim never panics
  claim every way: List<Piece> {
    result.has(way) == (ways.has(way) and satisfies(way, demands))
  }

  var fits = List<List<Piece>>()
  for way in ways {
    if meets_all(way, demands) { fits.push(way) }
  }

  fits
}

// Finds demands that can't all be met with this piece in this place, and that would be if any one
// of them were dropped. It prefers one that does so alone.
pub fn Survey.conflict(self, place: Int, piece: Piece) -> List<Demand>? {
  proved require every way in @ways {
    if satisfies(way, @demands) { @fits.has(way) }
  }

  proved require every way in @ways { 0 <= place < way.size and can_judge(way, @demands) }
  proved require every way in @fits { 0 <= place < way.size }
  claim never panics
  claim (result is none) == any way in @fits { way.get(place) == piece }
  claim if result is some(group) {
    (every demand in group { @demands.has(demand) })
      and every way in @ways { way.get(place) != piece or not satisfies(way, group) }
  }

  if @fits.any(way => way[place] == piece) { return none }
  for demand in @demands {
    if not @can_meet([demand], place, piece) { return [demand] }
  }

  var group = @demands
  for demand in @demands {
    others = group.filter(other => other != demand)
    if not @can_meet(others, place, piece) { group = others }
  }

  group
}

fn Survey.can_meet(self, demands: [Demand], place: Int, piece: Piece) -> Bool {
  proved require every way in @ways { 0 <= place < way.size and can_judge(way, demands) }
  claim never panics

  @ways.any(way => way[place] == piece and meets_all(way, demands))
}

fn meets_all(way: [Piece], demands: [Demand]) -> Bool {
  proved require can_judge(way, demands)
  claim never panics
  claim result == satisfies(way, demands)

  demands.all(demand => demand.is_met_by(way))
}

spec fn can_judge(way: [Piece], demands: [Demand]) -> Bool {
  way.size <= max_width and every demand in demands { 0 <= demand.place < way.size }
}

pub spec fn satisfies(way: [Piece], demands: [Demand]) -> Bool {
  every demand in demands { has_sign(exact_total(way, demand.place), demand.lean) }
}

pub fn demands_on(position: Position, line: Line) -> List<Demand> {
  require 0 <= line.index < position.clues.size()
  claim every solution: Layout {
    if position.leads_to(solution) {
      satisfies(solution.line_values(line.axis, line.index), result)
    }
  }

  claim are_made_on(position, line, result)
  claim every place in 0..position.clues.size() {
    if position.clues.needles.at(line.cell(place)) is some(needle) {
      result.has(Demand { place, lean: needle.lean(line.axis) })
    }
  }

  var demands = List<Demand>()
  for place in 0..position.clues.size() {
    needle = position.clues.needles.at(line.cell(place)) else continue
    demands.push(Demand { place, lean: needle.lean(line.axis) })
  }

  demands
}

pub fn ways_to_finish(position: Position, line: Line) -> List<List<Piece>> {
  require 0 <= line.index < position.clues.size()
  claim every way: List<Piece> { result.has(way) == is_legal(position, line, way) }

  (most_norths, most_souths) = (most(position, line, :north), most(position, line, :south))
  var ways: List<List<Piece>> = [[]]
  for place in 0..position.clues.size() {
    invariant every way in ways { way.size == place and is_legal_so_far(position, line, way) }
    invariant every way: List<Piece> {
      if way.size == place and is_legal_so_far(position, line, way) { ways.has(way) }
    }

    spec shorter = ways
    ways = lengthened(ways, choices(position, line.cell(place)), most_norths, most_souths)
    prove every way in ways {
      way.size == place + 1 and is_legal_so_far(position, line, way)
    } by {
      last_piece_follows(position, line, way)
    }

    prove every way: List<Piece> {
      if way.size == place + 1 and is_legal_so_far(position, line, way) { ways.has(way) }
    } by {
      last_piece_follows(position, line, way)
      prove shorter.has(way[..place])
      prove ways.has(way[..place] + [way[place]])
    }
  }

  ways
}

proof fn last_piece_follows(position: Position, line: Line, way: List<Piece>) {
  require way.size > 0, 0 <= line.index < position.clues.size()

  spec last = way.size - 1
  spec piece = way[last]
  claim way == way[..last] + [piece]
  claim is_legal_so_far(position, line, way)
    == (is_legal_so_far(position, line, way[..last])
      and position.may_hold(line.cell(last), piece)
      and (piece == :blank
        or (way[..last].last() != piece
          and way[..last].count(it => it == piece) < most_possible(position, line, piece))))
}

// How many of a pole the line would have if it took all that are left.
fn most(position: Position, line: Line, pole: Piece) -> Int {
  require 0 <= line.index < position.clues.size()
  claim result == most_possible(position, line, pole)

  count(position.layout.along(line), pole) + position.left(pole)
}

fn choices(position: Position, cell: Cell) -> List<Piece> {
  require position.layout.has(cell)
  claim every piece: Piece { result.has(piece) == position.may_hold(cell, piece) }

  if position.mark(cell) is some(piece) { return [piece] }
  Piece.all.filter(piece => position.refusal(cell, piece) is none)
}

fn lengthened(
  ways: [List<Piece>],
  pieces: [Piece],
  most_norths: Int,
  most_souths: Int,
) -> List<List<Piece>> {
  claim every piece in pieces {
    every way in ways {
      if can_follow(way, piece, if piece == :north { most_norths } else { most_souths }) {
        result.has(way + [piece])
      }
    }
  }

  claim every long in result {
    long.size > 0
      and ways.has(long[..long.size - 1])
      and pieces.has(long[long.size - 1])
      and can_follow(
        long[..long.size - 1],
        long[long.size - 1],
        if long[long.size - 1] == :north { most_norths } else { most_souths },
      )
  }

  var longer = List<List<Piece>>()
  for piece in pieces {
    limit = if piece == :north { most_norths } else { most_souths }
    for way in ways {
      if can_follow(way, piece, limit) { longer.push(way + [piece]) }
    }
  }

  longer
}

fn can_follow(way: [Piece], piece: Piece, limit: Int) -> Bool {
  piece == :blank or (way.last() != piece and count(way, piece) < limit)
}

pub fn count(way: [Piece], pole: Piece) -> Int { way.count(piece => piece == pole) }
