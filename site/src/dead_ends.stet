// Turns an objection into the force that a needle would lack, and why it couldn't get it.
import ./argument { is_dead_end, is_lacking, is_overspent, placed_on, takes_more }
import ./forces { Shortfall, shortfall }
import ./grid { Axis, Cell, Line }
import ./objections { Deduction, Objection, Stock, are_needed }
import ./physics { Layout, Piece }
import ./position { Position, Refusal }
import ./proofs/counting { line_counts, lines_add_up, sum_of_both }
import ./proofs/shortages { own_line_is_short }
import ./proofs/supposing { blank_changes_nothing, blanks_finish_a_line }
import ./survey { Demand, are_made_on, demands_on, satisfies }
import ./ways { is_fit }

pub type DeadEnd =
  | refused(Refusal)
  // Nothing could supply the force without upsetting one of the other needles, if any are listed.
  | unsupplied(Shortfall, others: List<Cell>)
  // There would be too few poles to supply this force and all the others.
  | overspent(Shortfall, Budget)

// How many poles would be left, and how many more each line would need.
pub data Budget { stock: Stock, left: Int, needs: List<(Line, Int)> }

pub fn DeadEnd.missing_force(self) -> Shortfall? {
  match self {
    :refused(_) => none
    :unsupplied(missing, _) | :overspent(missing, _) => missing
  }
}

// Whether the dead end names a force that's lacking already, along one of the cell's lines.
pub spec fn is_about_own_line(position: Position, cell: Cell, dead_end: DeadEnd) -> Bool {
  dead_end.missing_force() is some(missing)
    and missing.needle.line(missing.axis) == cell.line(missing.axis)
    and is_lacking(position.clues, position.layout, missing)
}

// Supposes that the piece were in the cell, to see where the objection to it leads.
pub fn follow(
  position: Position,
  deduction: Deduction,
  piece: Piece,
  objection: Objection,
) -> DeadEnd {
  require position.layout.has(deduction.cell)
  proved require position.is_open(deduction.cell),
    objection.is_true(position, deduction.cell, piece)
  claim never panics
  claim is_dead_end(position, deduction.cell, piece, result)
  claim (result is :refused(_)) == (objection is :refused(_))
  claim every solution: Layout {
    if position.leads_to(solution) and piece == :blank {
      is_about_own_line(position, deduction.cell, result)
    }
  }

  cell = deduction.cell
  proof blank_changes_nothing(position, cell, :across)
  proof blank_changes_nothing(position, cell, :down)
  supposed = position.layout.replacing(cell, piece)
  answered = position.layout.replacing(cell, deduction.piece)
  match objection {
    :refused(refusal) => :refused(refusal)
    :conflict(axis, demands) => {
      line = cell.line(axis)
      proof blanks_finish_a_line(position, cell, piece, line)
      missing = choose_shortfall(position, supposed, answered, line, demands)
      needles = demands.map(demand => line.cell(demand.place))
      :unsupplied(missing, needles.filter(needle => needle != missing.needle))
    }
    :shortage(axis, stock, needs) => {
      budget = budget_for(position, cell, piece, axis, stock, needs)
      prove every solution: Layout {
        if position.leads_to(solution) {
          needs[cell.line(axis).index] > stock.used_by(position.layout.along(cell.line(axis)))
        }
      } by {
        own_line_is_short(position, solution, cell, piece, axis, stock, needs)
      }

      (line, _) = budget.needs.first_where(it => it.0 == cell.line(axis)) else budget.needs[0]
      demands = demands_on(position, line)
      proof blanks_finish_a_line(position, cell, piece, line)
      prove not is_fit(position, line, supposed.along(line))
      :overspent(choose_shortfall(position, supposed, answered, line, demands), budget)
    }
  }
}

// Of the needles that the supposed piece leaves wrong, this prefers one that the answer puts right.
fn choose_shortfall(
  position: Position,
  supposed: Layout,
  answered: Layout,
  line: Line,
  demands: [Demand],
) -> Shortfall {
  proved require are_made_on(position, line, demands), supposed.size() == position.layout.size()
  proved require answered.size() == supposed.size(), 0 <= line.index < supposed.size()
  proved require not satisfies(supposed.along(line), demands)
  claim never panics
  claim is_lacking(position.clues, supposed, result)
  claim result.axis == line.axis and result.needle.line(line.axis) == line

  unmet = demands.filter(it => not it.is_met_by(supposed.along(line)))
  demand = unmet.min_by(it => not it.is_met_by(answered.along(line)))
    else panic("a line whose demands are met could be finished with blanks")
  shortfall(supposed, line.cell(demand.place), line.axis, demand.lean)
    else panic("an unmet demand lacks a force")
}

// Takes the poles that would be on the table out of both the supply and the lines' needs.
fn budget_for(
  position: Position,
  cell: Cell,
  piece: Piece,
  axis: Axis,
  stock: Stock,
  needs: [Int],
) -> Budget {
  require position.layout.has(cell)
  proved require position.accepts(cell, piece),
    are_needed(needs, position, cell, piece, axis, stock)
  proved require needs.sum() > stock.supply(position.clues.pairs)
  claim is_overspent(position, cell, piece, axis, result)
  spec own = cell.line(axis)
  claim if needs[own.index] > stock.used_by(position.layout.replacing(cell, piece).along(own)) {
    any (line, _) in result.needs { line == own }
  }

  supposed = position.layout.replacing(cell, piece)
  placed = placed_by_line(supposed, axis, stock)
  var more = List<(Line, Int)>()
  for index, need in needs {
    invariant more.sum(it => it.1) >= needs[..index].sum() - placed[..index].sum()
    invariant every (line, extra) in more {
      line.axis == axis
        and line.index < index
        and extra > 0
        and takes_more(position, cell, piece, line, stock, extra)
    }

    invariant every at in 1..more.size { more[at - 1].0.index < more[at].0.index }

    if need > placed[index] { more.push((Line { axis, index }, need - placed[index])) }
  }

  Budget { stock, left: stock.supply(position.clues.pairs) - placed.sum(), needs: more }
}

fn placed_by_line(layout: Layout, axis: Axis, stock: Stock) -> List<Int> {
  claim result.size == layout.size() and result.sum() == placed_on(layout, stock)
  claim every index, placed in result {
    placed == stock.used_by(layout.along(Line { axis, index }))
  }

  placed = List.filled_by(layout.size(), index => stock.used_by(layout.along(Line { axis, index })))
  spec norths = line_counts(layout, axis, :north)
  spec souths = line_counts(layout, axis, :south)
  proof lines_add_up(layout, axis, :north)
  proof lines_add_up(layout, axis, :south)
  prove if stock == :norths { placed == norths }
  prove if stock == :souths { placed == souths }
  prove if stock == :both { placed.sum() == norths.sum() + souths.sum() } by {
    sum_of_both(placed, norths, souths)
  }

  placed
}
