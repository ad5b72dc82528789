// A plot of the forces on one needle. Their total is a dot, which has to land in the green.
import ./forces { Span, end_to_end, forces_on }
import ./grid { Axis, Cell }
import ./physics { Layout, Needle, Sign, sign, total }

pub view Diagram(layout: Layout, cell: Cell, needle: Needle) {
  live spans = Axis.all.flat_map(axis => end_to_end(forces_on(layout, cell, axis)))
  live reach = max(layout.size(), (@spans.map(span => span.end.abs()).max() else 0) + 1)

  (left, width) = goal(needle.across)
  (top, height) = goal(needle.down)

  <svg class="diagram" viewBox="-60 -60 120 120" aria-hidden="true">
    <rect class="target" x={left} y={top} width={width} height={height} rx="5"/>
    for step in 1 - @reach..@reach {
      at = plotted(step, @reach)
      <path class="rule" class.axis={step == 0} d="M-60 {at}H60M{at} -60V60"/>
    }
    for span in @spans key span.force.source.name() { <Arrow span={span} reach={@reach}/> }
    <circle
      class="resultant"
      cx={plotted(total(layout, cell, :across), @reach)}
      cy={plotted(total(layout, cell, :down), @reach)}
      r="3.5"
    />
  </svg>
}

// Where a force lies along an axis that ends at `reach`. A needle turns on the difference between 0
// and 1, so that first step always has room for the dot to clear the green's edge.
fn plotted(force: Int, reach: Int) -> F64 {
  first_step = max(60.0 / F64(reach), 8.5)
  later_step = (60.0 - first_step) / F64(reach - 1)
  F64(sign(force)) * first_step + F64(force - sign(force)) * later_step
}

// Where the totals that have this sign begin along an axis, and how far they go on.
table goal(lean: Sign) -> (Int, Int) {
  0    => (-5, 10)
  1    => (3, 70)
  else => (-73, 70)
}

view Arrow(span: Span, reach: Int) {
  turn = (if span.force.axis == :down { 90 } else { 0 }) + (if span.end < 0 { 180 } else { 0 })
  (tail, tip) = (plotted(span.start.abs(), reach), plotted(span.end.abs(), reach))
  head = min(tip - tail, 9.0)

  <path
    class="arrow {span.force.pole.name}"
    transform="rotate({turn})"
    d="M{tip} 0l-{head}-5v3.5H{tail}v3H{tip - head}v3.5z"
  />
}
