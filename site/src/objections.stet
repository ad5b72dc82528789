// The reasons why a piece can't be in a cell, and what makes each of them true.
import ./grid { Axis, Cell, Line }
import ./physics { Piece }
import ./position { Position, Refusal }
import ./survey { Demand, are_made_on, count, satisfies }
import ./ways { is_fit, is_legal }

// The kinds of argument, from the easiest to the hardest.
pub type Skill = one_needle | whole_line | counting

// The poles that a counting argument is about.
pub type Stock = norths | souths | both

pub fn Stock.supply(self, pairs: Size) -> Int {
  if self == :both { 2 * pairs } else { pairs }
}

pub fn Stock.used_by(self, way: [Piece]) -> Int {
  match self {
    :norths => count(way, :north)
    :souths => count(way, :south)
    :both => count(way, :north) + count(way, :south)
  }
}

// Why a piece can't be in a cell.
pub type Objection =
  | refused(Refusal)
  // These needles, in the cell's row or column, couldn't all point as they do.
  | conflict(Axis, List<Demand>)
  // The rows, or the columns, would need more poles between them than there are.
  | shortage(Axis, Stock, needs: List<Int>)

pub fn Objection.skill(self) -> Skill {
  match self {
    :refused(_) => :one_needle
    :conflict(_, demands) => if demands.size == 1 { :one_needle } else { :whole_line }
    :shortage(_, _, _) => :counting
  }
}

pub spec fn Objection.is_true(self, position: Position, cell: Cell, piece: Piece) -> Bool {
  require position.layout.has(cell)

  match self {
    :refused(refusal) => refusal.is_true(position, cell, piece)
    :conflict(axis, demands) => position.accepts(cell, piece)
      and are_made_on(position, cell.line(axis), demands)
      and every way: List<Piece> {
        if is_legal(position, cell.line(axis), way) and way.get(cell.place(axis)) == piece {
          not satisfies(way, demands)
        }
      }
    :shortage(axis, stock, needs) => position.accepts(cell, piece)
      and are_needed(needs, position, cell, piece, axis, stock)
      and needs.sum() > stock.supply(position.clues.pairs)
  }
}

// Whether each row, or each column, takes at least this many poles if the cell holds the piece.
pub spec fn are_needed(
  needs: [Int],
  position: Position,
  cell: Cell,
  piece: Piece,
  axis: Axis,
  stock: Stock,
) -> Bool {
  needs.size == position.clues.size() and every index, need in needs {
    every way: List<Piece> {
      if is_fit(position, Line { axis, index }, way)
          and (index != cell.line(axis).index or way.get(cell.place(axis)) == piece) {
        need <= stock.used_by(way)
      }
    }
  }
}

// A cell has to hold a piece, since there's an objection to each of the other two.
pub data Deduction { cell: Cell, piece: Piece, objections: List<(Piece, Objection)> }

pub spec fn Deduction.is_true(self, position: Position) -> Bool {
  position.layout.has(@cell)
    and position.is_open(@cell)
    and @objections.size == 2
    and (@objections[0].0, @objections[1].0) == other_pieces(@piece)
    and every (piece, objection) in @objections { objection.is_true(position, @cell, piece) }
}

pub spec fn other_pieces(piece: Piece) -> (Piece, Piece) {
  match piece {
    :blank => (:north, :south)
    :north => (:blank, :south)
    :south => (:blank, :north)
  }
}

// Whether there's any true objection, whether or not the code finds it.
pub spec fn can_object(position: Position, cell: Cell, piece: Piece) -> Bool {
  opaque

  not position.may_hold(cell, piece)
    or any objection: Objection { objection.is_true(position, cell, piece) }
}

pub spec fn is_settled(position: Position, cell: Cell, piece: Piece) -> Bool {
  opaque

  (first, second) = other_pieces(piece)
  position.layout.has(cell)
    and position.is_open(cell)
    and can_object(position, cell, first)
    and can_object(position, cell, second)
}

// Whether no argument settles any cell, apart from those that would take just one mark anyway.
pub spec fn is_stuck(position: Position) -> Bool {
  opaque

  every cell: Cell, piece: Piece, other: Piece {
    if is_settled(position, cell, piece) and position.may_hold(cell, other) { other == piece }
  }
}
