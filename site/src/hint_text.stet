// Puts a hint into words, and also what Put it right has done.
import ./dead_ends { Budget, DeadEnd }
import ./forces { Force, Shortfall }
import ./grid { Axis, Cell }
import ./hints { Step }
import ./mending { Mend }
import ./physics { Piece, sign }
import ./wording { capitalized, heading, listed, no_pole_under_compass, noun }

// Says where to look, without giving the cell away.
pub fn nudge(step: Step, size: Int) -> Text {
  match step.request {
    none => nudge_for_blank(step, size)
    some(:whole(missing)) => "The needle at {missing.needle.name()} needs {describe_shortfall(missing)}. What could supply it?"
    some(:share(needle, axis)) => {
      (line, needles) = (capitalized(needle.line(axis).name()), name_needles(step.needles()))
      "{line} takes at least two more poles. Look at {needles}. Where must one of those poles be?"
    }
  }
}

// A pole that's ruled out may act against what a needle needs, or just give too little of it. One
// that's ruled out only by counting may not act on the needles at all.
fn nudge_for_blank(step: Step, size: Int) -> Text {
  var does_oppose = false, does_help = false
  for (pole, dead_end) in step.dead_ends {
    :unsupplied(missing, _) = dead_end else continue
    given = Force(size, pole, step.cell, missing.needle, missing.axis).amount
    if sign(given) == sign(missing.amount) { does_help = true } else { does_oppose = true }
  }

  question = if does_oppose {
    "Where would a pole add a force that nothing could make up for?"
  } else if does_help {
    "Where would a pole supply part of a force, and leave nothing to supply the rest?"
  } else {
    "Where would a pole leave too few to supply the forces that are missing?"
  }

  "Look at {name_needles(step.needles())}. {question}"
}

pub fn verdict(step: Step) -> Text { "{step.cell.name()} must be {with_article(step.piece)}" }

pub fn describe_mend(mend: Mend) -> Text { "{mend.cell.name()} is {with_article(mend.piece)}." }

pub fn describe_taken_back(mend: Mend) -> Text? {
  if mend.taken_back.is_empty() { return none }
  (pole, cells) = (noun(mend.piece), listed(mend.taken_back.map(cell => cell.name())))
  if mend.taken_back.size == 1 {
    "Your {pole} at {cells} was wrong too, and was taken back to make room."
  } else {
    "Your {pole}s at {cells} were wrong too, and were taken back to make room."
  }
}

// Names the force with which a pole answers its nudge.
pub fn supplied_force(step: Step, size: Int) -> Text? {
  request = try step.request
  (needle, axis) = request.target()
  amount = Force(size, step.piece, step.cell, needle, axis).amount
  kind = if step.piece == :north { "push" } else { "pull" }
  rest = if request is :share(_, _) { " That needle is waiting for another pole too." } else { "" }
  "It gives the needle at {needle.name()} a {kind} of {toward(axis, amount)}.{rest}"
}

pub fn describe_dead_end(piece: Piece, dead_end: DeadEnd) -> Text {
  match dead_end {
    :refused(:compass) => no_pole_under_compass
    :refused(:beside(other)) => "A {noun(piece)} would share a side with the one at {other.name()}."
    :refused(:none_left) => "Every {noun(piece)} has been placed."
    :unsupplied(missing, others) => {
      proviso = if others.is_empty() { "" } else { " and also satisfy {name_needles(others)}" }
      line = missing.needle.line(missing.axis).name()
      "{suppose(piece, missing)} Nothing else in {line} could supply that{proviso}."
    }
    :overspent(missing, budget) => "{suppose(piece, missing)} {describe_budget(budget)}"
  }
}

fn suppose(piece: Piece, missing: Shortfall) -> Text {
  "If it were {with_article(piece)}, {missing.needle.name()} would need {describe_shortfall(missing)}."
}

fn describe_budget(budget: Budget) -> Text {
  kind = match budget.stock {
    :norths => "north pole"
    :souths => "south pole"
    :both => "pole"
  }

  needs = listed(budget.needs.map(((line, need)) => "{need} for {line.name()}"))
  "Nothing could be spared for that: you'd have {budget.left.with_noun(kind, "{kind}s")} to place, and need at least {needs}."
}

fn describe_shortfall(missing: Shortfall) -> Text {
  bound = if missing.is_exact { "exactly" } else { "at least" }
  "a force of {bound} {toward(missing.axis, missing.amount)}"
}

fn toward(axis: Axis, amount: Int) -> Text {
  way = heading(axis, amount)
  if axis == :across { "{amount.abs()} to the {way}" } else { "{amount.abs()} {way}ward" }
}

fn with_article(piece: Piece) -> Text {
  if piece == :blank { "blank" } else { "a {noun(piece)}" }
}

fn name_needles(cells: [Cell]) -> Text {
  names = listed(cells.map(cell => cell.name()))
  if cells.size == 1 { "the needle at {names}" } else { "the needles at {names}" }
}
