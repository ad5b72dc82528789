// Shows how the marked poles add up at one needle.
import icons { Icon }
import ./diagram { Diagram }
import ./forces { forces_on }
import ./game
import ./grid { Axis, Cell }
import ./physics { Sign, sign, total }
import ./wording { capitalized, describe_force, describe_needle, heading }

// What the marked poles come to along one of a needle's lines, and whether that agrees with it.
data LineSum { key axis: Axis, cell: Cell, lean: Sign, amount: Int, is_met: Bool }

// The selected needle's two sums, or none if no compass is selected.
live sums = Axis.all.filter_map(axis => line_sum(try game.inspected, axis))

fn line_sum(cell: Cell, axis: Axis) -> LineSum? {
  lean = (try game.position.clues.needles.at(cell)).lean(axis)
  amount = total(game.position.layout, cell, axis)
  LineSum { axis, cell, lean, amount, is_met: sign(amount) == lean }
}

pub view Inspector() {
  if game.inspected is some(cell) and game.position.clues.needles.at(cell) is some(needle) {
    <section class="inspector slip light" aria-label="Forces">
      <h3>"The needle at {cell.name()} {describe_needle(needle)}"</h3>
      <figure>
        <Diagram layout={game.position.layout} cell={cell} needle={needle}/>
        <figcaption>"Land the dot in green."</figcaption>
      </figure>
      <div class="sums">
        for sum in @sums { <Sum sum={sum}/> }
      </div>
    </section>
  } else {
    <p class="invitation"><Invitation/></p>
  }
}

view Sum(sum: LineSum) {
  (cell, axis) = (sum.cell, sum.axis)

  <div class="sum sum-{axis.name}">
    <h4>
      "{capitalized(cell.line(axis).name())} must "
      if sum.lean == 0 { "come to 0" } else { "turn it {heading(axis, sum.lean)}" }
    </h4>
    <ul>
      for force in forces_on(game.position.layout, cell, axis) key force.source.name() {
        <li class={force.pole.name}>
          "{capitalized(force.pole.name)} at {force.source.name()} "
          <b>{describe_force(axis, force.amount)}</b>
        </li>
      }
      <li class="total" class.met={sum.is_met}>
        "Your total "
        <b>
          {describe_force(axis, sum.amount)} if sum.is_met { " ✓" }
        </b>
      </li>
    </ul>
  </div>
}

// In a narrow window the inspector is out of sight, so its totals are repeated under the table.
pub view Totals() {
  <div class="totals">
    for sum in @sums { <Total sum={sum}/> }
    if @sums.is_empty() { <span class="prompt"><Invitation/></span> }
  </div>
}

view Total(sum: LineSum) {
  (cell, axis) = (sum.cell, sum.axis)

  <p class="total-{axis.name}" class.met={sum.is_met}>
    <span>"{capitalized(cell.line(axis).name())}: "<b>{describe_force(axis, sum.amount)}</b></span>
    <span role="img" aria-label={if sum.is_met { "agrees" } else { "doesn't agree" }}>
      <Icon name={if sum.is_met { icons.check } else { icons.x }}/>
    </span>
  </p>
}

view Invitation() {
  <Icon name={icons.compass}/>"Select a compass to see the forces on its needle."
}
