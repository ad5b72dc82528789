// The words that the page uses for pieces, needles and forces.
import ./physics { Needle, Sign }

pub fn describe_needle(needle: Needle) -> Str { direction(needle.across, needle.down) }

table direction(across: Sign, down: Sign) -> Str {
  0  | 0  => "is balanced"
  0  | -1 => "points up"
  0  | _  => "points down"
  -1 | 0  => "points left"
  _  | 0  => "points right"
  -1 | -1 => "points up and left"
  _  | -1 => "points up and right"
  -1 | _  => "points down and left"
  _  | _  => "points down and right"
}
