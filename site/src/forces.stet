// Takes a needle's total apart, into the force from each pole.
import ./grid { Axis, Cell }
import ./physics { Layout, Piece, Sign, exact_force, exact_total, force, has_sign, sign, total }

pub data Force { source: Cell, pole: Piece, axis: Axis, amount: Int }

pub fn Force.new(size: Int, pole: Piece, source: Cell, needle: Cell, axis: Axis) -> Force {
  require 0 <= source.place(axis) < size, 0 <= needle.place(axis) < size

  Force { source, pole, axis, amount: force(size, pole, source.place(axis), needle.place(axis)) }
}

pub spec fn Force.is_true(self, layout: Layout, needle: Cell, axis: Axis) -> Bool {
  layout.has(@source)
    and layout.at(@source) == @pole
    and @pole != :blank
    and @axis == axis
    and @source.line(axis) == needle.line(axis)
    and @amount == exact_force(layout.size(), @pole, needle.place(axis) - @source.place(axis))
}

pub fn forces_on(layout: Layout, needle: Cell, axis: Axis) -> List<Force> {
  claim result.sum(it => it.amount)
    == exact_total(layout.along(needle.line(axis)), needle.place(axis))

  // Each pole in the line is listed once, with its own force, and nothing else is.
  claim every it in result { it.is_true(layout, needle, axis) }
  claim every place, piece in layout.along(needle.line(axis)) {
    piece == :blank or any it in result { it.source.place(axis) == place }
  }

  claim every at in 1..result.size {
    result[at - 1].source.place(axis) < result[at].source.place(axis)
  }

  line = needle.line(axis)
  var found = List<Force>()
  for place, piece in layout.along(line) {
    if piece != :blank {
      found.push(Force(layout.size(), piece, line.cell(place), needle, axis))
    }
  }

  found
}

// The axis along which a pole in this cell would act on the needle, if it would at all.
pub fn shared_axis(cell: Cell, needle: Cell) -> Axis? {
  if cell == needle { return none }
  Axis.all.first_where(axis => cell.line(axis) == needle.line(axis))
}

// A force as a stretch of its axis.
pub data Span { force: Force, start: Int, end: Int }

// Lays the forces end to end, outward from zero, so that none hides another.
pub fn end_to_end(forces: [Force]) -> List<Span> {
  var spans = List<Span>(), forward = 0, backward = 0
  for next in forces {
    edit reached = if next.amount > 0 { forward } else { backward }
    spans.push(Span { force: next, start: reached, end: reached + next.amount })
    reached += next.amount
  }

  spans
}

// The force that a needle still lacks along one axis. If it isn't exact, more would do as well.
pub data Shortfall { needle: Cell, axis: Axis, amount: Int, is_exact: Bool }

pub fn shortfall(layout: Layout, needle: Cell, axis: Axis, lean: Sign) -> Shortfall? {
  require layout.has(needle)
  claim never panics
  spec so_far = exact_total(layout.along(needle.line(axis)), needle.place(axis))
  claim (result is none) == has_sign(so_far, lean)

  // The forces that would put the needle right are just those that the shortfall describes.
  claim if result is some(missing) {
    every extra: Int {
      has_sign(so_far + extra, lean) == missing.is_made_up_by(extra)
    }
  }

  sum = total(layout, needle, axis)
  if sign(sum) == lean { return none }
  Shortfall { needle, axis, amount: lean - sum, is_exact: lean == 0 }
}

pub spec fn Shortfall.is_made_up_by(self, extra: Int) -> Bool {
  if @is_exact {
    extra == @amount
  } else if @amount > 0 {
    extra >= @amount
  } else {
    extra <= @amount
  }
}
