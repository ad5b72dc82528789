// A plot of the forces on one needle. Their total is a dot, which has to land in the green.
import ./forces { Span, end_to_end, forces_on }
import ./grid { Axis, Cell }
import ./physics { Layout, Needle, Sign, total }

pub view Diagram(layout: Layout, cell: Cell, needle: Needle) {
  live spans = Axis.all.flat_map(axis => end_to_end(forces_on(layout, cell, axis)))
  live reach = max(layout.size(), (@spans.map(span => span.end.abs()).max() else 0) + 1)
  live unit = 60.0 / F64(@reach)

  (left, width) = goal(needle.across)
  (top, height) = goal(needle.down)

  <svg class="diagram" viewBox="-60 -60 120 120" aria-hidden="true">
    <rect class="target" x={left} y={top} width={width} height={height} rx="5"/>
    for step in 1 - @reach..@reach {
      at = F64(step) * @unit
      <path class="rule" class.axis={step == 0} d="M-60 {at}H60M{at} -60V60"/>
    }
    for span in @spans key span.force.source.name() { <Arrow span={span} unit={@unit}/> }
    <circle
      class="resultant"
      cx={F64(total(layout, cell, :across)) * @unit}
      cy={F64(total(layout, cell, :down)) * @unit}
      r="3.5"
    />
  </svg>
}

// Where the totals that have this sign begin along an axis, and how far they go on.
table goal(lean: Sign) -> (Int, Int) {
  0    => (-5, 10)
  1    => (3, 70)
  else => (-73, 70)
}

view Arrow(span: Span, unit: F64) {
  turn = (if span.force.axis == :down { 90 } else { 0 }) + (if span.end < 0 { 180 } else { 0 })
  (tail, tip) = (F64(span.start.abs()) * unit, F64(span.end.abs()) * unit)

  <path
    class="arrow {span.force.pole.name}"
    transform="rotate({turn})"
    d="M{tip} 0l-9-5v3.5H{tail}v3H{tip - 9.0}v3.5z"
  />
}
