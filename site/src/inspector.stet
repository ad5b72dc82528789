// Shows how the marked poles add up at one needle.
import icons { Icon }
import ./diagram { Diagram }
import ./forces { forces_on }
import ./game
import ./grid { Axis, Cell }
import ./physics { Sign, sign, total }
import ./wording { capitalized, describe_force, describe_needle, heading }

pub view Inspector() {
  if game.inspected is some(cell) and game.position.clues.needles.at(cell) is some(needle) {
    <section class="inspector slip light" aria-label="Forces">
      <h3>"The needle at {cell.name()} {describe_needle(needle)}"</h3>
      <figure>
        <Diagram layout={game.position.layout} cell={cell} needle={needle}/>
        <figcaption>"Land the dot in green."</figcaption>
      </figure>
      <div class="sums">
        for axis in Axis.all {
          <Sum cell={cell} axis={axis} lean={needle.lean(axis)}/>
        }
      </div>
    </section>
  } else {
    <p class="invitation"><Invitation/></p>
  }
}

view Sum(cell: Cell, axis: Axis, lean: Sign) {
  live sum = total(game.position.layout, cell, axis)
  live is_met = sign(@sum) == lean

  <div class="sum sum-{axis.name}">
    <h4>
      "{capitalized(cell.line(axis).name())} must "
      if lean == 0 { "come to 0" } else { "turn it {heading(axis, lean)}" }
    </h4>
    <ul>
      for force in forces_on(game.position.layout, cell, axis) key force.source.name() {
        <li class={force.pole.name}>
          "{capitalized(force.pole.name)} at {force.source.name()} "
          <b>{describe_force(axis, force.amount)}</b>
        </li>
      }
      <li class="total" class.met={@is_met}>
        "Your total "
        <b>
          {describe_force(axis, @sum)} if @is_met { " ✓" }
        </b>
      </li>
    </ul>
  </div>
}

// In a narrow window the inspector is out of sight, so its totals are repeated under the table.
pub view Totals() {
  <div class="totals">
    if game.inspected is some(cell) and game.position.clues.needles.at(cell) is some(needle) {
      for axis in Axis.all {
        <Total cell={cell} axis={axis} lean={needle.lean(axis)}/>
      }
    } else {
      <span class="prompt"><Invitation/></span>
    }
  </div>
}

view Total(cell: Cell, axis: Axis, lean: Sign) {
  live sum = total(game.position.layout, cell, axis)
  live is_met = sign(@sum) == lean

  <p class="total-{axis.name}" class.met={@is_met}>
    <span>"{capitalized(cell.line(axis).name())}: "<b>{describe_force(axis, @sum)}</b></span>
    <span role="img" aria-label={if @is_met { "agrees" } else { "doesn't agree" }}>
      <Icon name={if @is_met { icons.check } else { icons.x }}/>
    </span>
  </p>
}

view Invitation() {
  <Icon name={icons.compass}/>"Select a compass to see the forces on its needle."
}
