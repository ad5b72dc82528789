// The words that the page uses for pieces, needles and forces.
import ./grid { Axis }
import ./physics { Needle, Piece, Pole }
import ./position { Refusal }

pub const no_pole_under_compass = "There's never a pole under a compass."

pub fn heading(axis: Axis, amount: Int) -> Str { direction(axis, amount > 0).0 }

pub fn arrow(axis: Axis, amount: Int) -> Str { direction(axis, amount > 0).1 }

table direction(axis: Axis, is_positive: Bool) -> (Str, Str) {
  :across | true  => ("right", "→")
  :across | false => ("left", "←")
  :down   | true  => ("down", "↓")
  :down   | false => ("up", "↑")
}

pub fn describe_force(axis: Axis, amount: Int) -> Text {
  if amount == 0 { "0" } else { "{amount.abs()} {heading(axis, amount)}" }
}

pub fn describe_needle(needle: Needle) -> Text {
  if needle.is_balanced() { return "is balanced" }
  leaning = [Axis.down, Axis.across].filter(axis => needle.lean(axis) != 0)
  "points " + leaning.map(axis => Text(heading(axis, needle.lean(axis)))).join(" and ")
}

pub fn noun(piece: Piece) -> Text {
  if piece == :blank { "blank" } else { "{piece.name} pole" }
}

pub fn describe_note(pole: Pole) -> Text { "not {pole.name}" }

pub fn describe_refusal(refusal: Refusal, piece: Piece) -> Text {
  match refusal {
    :compass => no_pole_under_compass
    :beside(other) =>
      "Like poles never share a side, and there's a {noun(piece)} at {other.name()}."
    :none_left => "You've placed every {noun(piece)}. Take one back first."
  }
}

pub fn capitalized(words: Str) -> Text { words[..1].upper_ascii() + words[1..] }

pub fn listed(items: [Text]) -> Text {
  last = items.size - 1
  if last < 1 { items.join("") } else { "{items[..last].join(", ")} and {items[last]}" }
}
