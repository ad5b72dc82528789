// The words that the page uses for pieces, needles and forces.
import ./physics { Needle, Piece, Sign }
import ./position { Refusal }

pub fn describe_needle(needle: Needle) -> Str { direction(needle.across, needle.down) }

table direction(across: Sign, down: Sign) -> Str {
  0  | 0  => "is balanced"
  0  | -1 => "points up"
  0  | _  => "points down"
  -1 | 0  => "points left"
  _  | 0  => "points right"
  -1 | -1 => "points up and left"
  _  | -1 => "points up and right"
  -1 | _  => "points down and left"
  _  | _  => "points down and right"
}

pub fn noun(piece: Piece) -> Text {
  if piece == :blank { "blank" } else { "{piece.name} pole" }
}

pub fn describe_refusal(refusal: Refusal, piece: Piece) -> Text {
  match refusal {
    :compass => "There's never a pole under a compass."
    :beside(other) =>
      "Like poles never share a side, and there's a {noun(piece)} at {other.name()}."
    :none_left => "You've placed every {noun(piece)}. Take one back first."
  }
}

pub fn capitalized(words: Str) -> Text { words[..1].upper_ascii() + words[1..] }
