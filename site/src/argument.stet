// What a hint tells the player, stated apart from the code that works it out.
import ./clues { Clues }
import ./dead_ends { Budget, DeadEnd }
import ./forces { Shortfall }
import ./grid { Axis, Cell, Line }
import ./hints { Request, Step }
import ./objections { Stock, other_pieces }
import ./physics { Layout, Piece, exact_force, exact_total, has_sign }
import ./position { Position }
import ./ways { is_fit, is_legal }

// A pole's nudge is about a needle that it acts on. If that asks for a force, it supplies it all.
pub spec fn answers_nudge(position: Position, cell: Cell, piece: Piece, request: Request?) -> Bool {
  opaque

  asked = request else return piece == :blank
  (needle, axis) = asked.target()
  given = exact_force(position.clues.size(), piece, needle.place(axis) - cell.place(axis))
  position.layout.has(needle)
    and position.clues.has_compass(needle)
    and needle.line(axis) == cell.line(axis)
    and given != 0
    and if asked is :whole(force) {
      (force.needle, force.axis) == (needle, axis)
        and force.is_made_up_by(given)
        and is_lacking(position.clues, position.layout, force)
    } else {
      is_still_wrong(position, needle, axis, given) and every solution: Layout {
        if position.leads_to(solution) { adds_another_pole(position, solution, cell, axis) }
      }
    }
}

// "That needle is waiting for another pole too."
spec fn is_still_wrong(position: Position, needle: Cell, axis: Axis, given: Int) -> Bool {
  require position.layout.has(needle)

  so_far = exact_total(position.layout.along(needle.line(axis)), needle.place(axis))
  position.clues.needles.at(needle) is some(shown)
    and not has_sign(so_far + given, shown.lean(axis))
}

// "Row 4 takes at least two more poles."
pub spec fn adds_another_pole(
  position: Position,
  solution: Layout,
  cell: Cell,
  axis: Axis,
) -> Bool {
  any other: Cell {
    solution.has(other)
      and position.layout.has(other)
      and other != cell
      and other.line(axis) == cell.line(axis)
      and position.is_open(other)
      and solution.at(other) != :blank
  }
}

// The step argues truly against both of the other pieces, and names a force for at least one.
pub spec fn is_argued(position: Position, step: Step) -> Bool {
  position.layout.has(step.cell)
    and step.dead_ends.size == 2
    and (step.dead_ends[0].0, step.dead_ends[1].0) == other_pieces(step.piece)
    and (any (_, dead_end) in step.dead_ends { dead_end is not :refused(_) })
    and every (piece, dead_end) in step.dead_ends {
      is_dead_end(position, step.cell, piece, dead_end)
    }
}

pub spec fn is_dead_end(position: Position, cell: Cell, piece: Piece, dead_end: DeadEnd) -> Bool {
  opaque

  require position.layout.has(cell)

  supposed = position.layout.replacing(cell, piece)
  match dead_end {
    :refused(refusal) => refusal.is_true(position, cell, piece)
    :unsupplied(missing, others) => is_lacking(position.clues, supposed, missing)
      and is_unsupplied(position, cell, piece, missing, others)
    :overspent(missing, budget) => is_lacking(position.clues, supposed, missing)
      and is_overspent(position, cell, piece, missing.axis, budget)
      and any (line, _) in budget.needs { line == missing.needle.line(missing.axis) }
  }
}

// "B4 would need a force of at least 1": just those forces would put the needle right.
pub spec fn is_lacking(clues: Clues, layout: Layout, missing: Shortfall) -> Bool {
  Shortfall { needle, axis, .. } = missing
  if not (layout.has(needle) and clues.needles.has(needle)) { return false }
  shown = clues.needles.at(needle) else return false
  so_far = exact_total(layout.along(needle.line(axis)), needle.place(axis))
  not has_sign(so_far, shown.lean(axis)) and every extra: Int {
    has_sign(so_far + extra, shown.lean(axis)) == missing.is_made_up_by(extra)
  }
}

// "Nothing else in row 4 could supply that and also satisfy the needle at C4."
pub spec fn is_unsupplied(
  position: Position,
  cell: Cell,
  piece: Piece,
  missing: Shortfall,
  others: [Cell],
) -> Bool {
  (axis, line) = (missing.axis, cell.line(missing.axis))
  missing.needle.line(axis) == line
    and (every other in others {
      other.line(axis) == line and position.layout.has(other) and position.clues.has_compass(other)
    })
    and every way: List<Piece> {
      if is_legal(position, line, way) and way.get(cell.place(axis)) == piece {
        upsets(position.clues, way, missing.needle, axis)
          or any other in others { upsets(position.clues, way, other, axis) }
      }
    }
}

spec fn upsets(clues: Clues, way: [Piece], needle: Cell, axis: Axis) -> Bool {
  clues.needles.has(needle)
    and clues.needles.at(needle) is some(shown)
    and not has_sign(exact_total(way, needle.place(axis)), shown.lean(axis))
}

// "You'd have 1 north pole to place, and need at least 1 for row 2 and 1 for row 5."
pub spec fn is_overspent(
  position: Position,
  cell: Cell,
  piece: Piece,
  axis: Axis,
  budget: Budget,
) -> Bool {
  require position.layout.has(cell)

  supposed = position.layout.replacing(cell, piece)
  Budget { stock, left, needs } = budget
  kinds = if stock == :both { 2 } else { 1 }
  left == kinds * position.clues.pairs - placed_on(supposed, stock)
    and needs.sum(it => it.1) > left >= 0
    and (every at in 1..needs.size { needs[at - 1].0.index < needs[at].0.index })
    and every (line, need) in needs {
      line.axis == axis and need > 0 and takes_more(position, cell, piece, line, stock, need)
    }
}

pub spec fn takes_more(
  position: Position,
  cell: Cell,
  piece: Piece,
  line: Line,
  stock: Stock,
  need: Int,
) -> Bool {
  require position.layout.has(cell)

  supposed = position.layout.replacing(cell, piece)
  0 <= line.index < supposed.size() and every way: List<Piece> {
    if is_fit(position, line, way)
        and (line != cell.line(line.axis) or way.get(cell.place(line.axis)) == piece) {
      stock.used_by(way) >= stock.used_by(supposed.along(line)) + need
    }
  }
}

pub spec fn placed_on(layout: Layout, stock: Stock) -> Int {
  match stock {
    :norths => layout.exact_count(:north)
    :souths => layout.exact_count(:south)
    :both => layout.exact_count(:north) + layout.exact_count(:south)
  }
}
