// Reads a hint's sentences as a player would, and checks each against every legal way to finish the
// lines that it names. A sentence that it can't read counts as false.
import /site/src/grid { Axis, Cell, Line }
import /site/src/hint_text { describe_dead_end, nudge, supplied_force, verdict }
import /site/src/hints { Step }
import /site/src/physics { Piece }
import /site/src/position { Position }
import ./plain_table { Table, charge_of, total }

type Unreadable {}

// Such as "a force of at least 3 to the left".
data Need { needle: Cell, axis: Axis, amount: Int, is_exact: Bool }

fn Need.line(self) -> Line { @needle.line(@axis) }

fn Need.is_met_by(self, force: Int) -> Bool {
  force == @amount or (not @is_exact and (force - @amount) * @amount > 0)
}

pub fn false_sentences(position: Position, step: Step) -> List<Text> {
  (table, size) = (Table(position), position.clues.size())
  (asked, answer) = (nudge(step, size), supplied_force(step, size) else "")
  var found = List<Text>()
  if verdict(step) != "{step.cell.name()} must be {phrase(step.piece)}" {
    found.push(verdict(step))
  }

  if step.piece != :blank and not (is_answered(table, step, asked, answer) catch _ { false }) {
    found.push("{asked} {verdict(step)}. {answer}")
  }

  if step.piece == :blank and not points_to_blank(table, step.cell, asked) {
    found.push("{asked} {verdict(step)}.")
  }

  for (piece, dead_end) in step.dead_ends {
    sentence = describe_dead_end(piece, dead_end)
    if not (rules_out(table, step.cell, piece, sentence) catch _ { false }) { found.push(sentence) }
  }

  found
}

fn is_answered(table: Table, step: Step, asked: Str, answer: Str) -> Bool {
  kind = if step.piece == :north { "push" } else { "pull" }
  some([name, stated, rest]) = gaps(answer, "It gives the needle at _ a {kind} of _._")
    else fail Unreadable {}
  (axis, amount) = read_force(stated)
  given = Need { needle: read_cell(name), axis, amount, is_exact: true }
  after = table.supposing(step.cell, charge_of(step.piece)).marked(given.line())
  if amount == 0 or added_force(table, after, given) != amount { return false }
  if not table.satisfies(after, given.needle, axis) {
    return table.needles.at(given.needle) is not none
      and rest != ""
      and points_to_share(table, step, given.line(), asked)
  }

  some([force]) = gaps(asked, "The needle at {name} needs _. What could supply it?")
    else fail Unreadable {}
  need = read_need(name, force)
  need.axis == axis and need.is_met_by(amount) and is_lacking(table, need) and rest == ""
}

// Whether the nudge names the line and the argument's needles, and nothing else.
fn points_to_share(table: Table, step: Step, line: Line, asked: Str) -> Bool {
  some([place, noun, names]) = gaps(
    asked,
    "_ takes at least two more poles. Look at the _ at _. Where must one of those poles be?",
  ) else return false
  argument = step.dead_ends.map(((piece, dead_end)) => describe_dead_end(piece, dead_end)).join(" ")
  cited = table.needles.cells()
    .filter(cell => table.needles.at(cell) is not none and argument.contains(cell.name()))
  place.equals_no_case_ascii(line.name())
    and cited.any(cell => cell.line(line.axis) == line)
    and names.replace(" and ", ", ") == cited.map(cell => cell.name()).join(", ")
    and noun == if cited.size == 1 { "needle" } else { "needles" }
}

// Whether a pole that may go in the cell would do what the nudge asks about.
fn points_to_blank(table: Table, cell: Cell, asked: Str) -> Bool {
  some([names, harm]) = gaps(asked, "Look at the _. Where would a pole _?") else return false
  for charge in [1, -1].filter(charge => table.accepts(cell, charge)) {
    supposed = table.supposing(cell, charge)
    for axis in Axis.all {
      is_true = match harm {
        "add a force that nothing could make up for" => strands(supposed, cell, axis, names, -1)
        "supply part of a force, and leave nothing to supply the rest" =>
          strands(supposed, cell, axis, names, 1)
        "leave too few to supply the forces that are missing" => runs_short(supposed, axis, names)
        else => false
      }

      if is_true { return true }
    }
  }

  false
}

// Whether the named needles in a pole's line can't all be put right, and the pole acts with what
// one of them still lacks, if `sense` is 1, or against that, if it's -1.
fn strands(table: Table, pole: Cell, axis: Axis, names: Str, sense: Int) -> Bool {
  line = pole.line(axis)
  needles = table.needles_in(line).filter(needle => names.contains(needle.name()))
  (before, after) = (table.supposing(pole, 0).marked(line), table.marked(line))
  does_act = needles.any(needle => {
    lean = table.needles.at(needle)?.lean(axis) else panic("it's a needle")
    reached = total(after, needle.place(axis))
    given = reached - total(before, needle.place(axis))
    not table.satisfies(after, needle, axis) and given * (lean - reached) * sense > 0
  })

  does_act
    and not table.endings(line)
      .any(ending => needles.all(needle => table.satisfies(ending, needle, axis)))
}

// Whether a named needle lacks a force, and the lines need more poles between them than are left.
fn runs_short(table: Table, axis: Axis, names: Str) -> Bool {
  lines = List.filled_by(table.charges.size(), index => Line { axis, index })
  is_named = lines.any(line => table.needles_in(line).any(needle => {
    names.contains(needle.name()) and not table.satisfies(table.marked(line), needle, axis)
  }))

  kinds: List<List<Int>> = [[1], [-1], [1, -1]]
  is_named and kinds.any(counted => {
    lines.sum(line => fewest_more(table, line, counted)) > counted.sum(charge => table.left(charge))
  })
}

fn fewest_more(table: Table, line: Line, counted: [Int]) -> Int {
  var least = 0
  while least < table.charges.size() and takes_at_least(table, line, counted, least + 1) {
    least += 1
  }

  least
}

fn rules_out(table: Table, cell: Cell, piece: Piece, sentence: Str) -> Bool {
  charge = charge_of(piece)
  if sentence == "Every {piece.name} pole has been placed." { return table.left(charge) == 0 }
  if gaps(sentence, "A {piece.name} pole would share a side with the one at _.") is some([name]) {
    other = read_cell(name)
    distance = (other.row - cell.row).abs() + (other.column - cell.column).abs()
    return distance == 1 and table.charges.at(other) == charge
  }

  some([name, force, reason]) = gaps(
    sentence,
    "If it were {phrase(piece)}, _ would need _. Nothing _.",
  ) else fail Unreadable {}
  (supposed, need) = (table.supposing(cell, charge), read_need(name, force))
  if not is_lacking(supposed, need) { return false }
  if gaps(reason, "else in {need.line().name()} could supply that_") is some([proviso]) {
    return is_unsupplied(supposed, need, proviso)
  }

  some([left, kind, needs]) = gaps(
    reason,
    "could be spared for that: you'd have _ _ to place, and need at least _",
  ) else fail Unreadable {}
  is_overspent(supposed, need, read_number(left), kind, needs)
}

// Whether the need is the least that would put its needle right.
fn is_lacking(table: Table, need: Need) -> Bool {
  lean = table.needles.at(need.needle)?.lean(need.axis) else return false
  marked = table.marked(need.line())
  not table.satisfies(marked, need.needle, need.axis)
    and total(marked, need.needle.place(need.axis)) + need.amount == lean
    and need.is_exact == (lean == 0)
}

fn added_force(table: Table, charges: [Int], need: Need) -> Int {
  place = need.needle.place(need.axis)
  total(charges, place) - total(table.marked(need.line()), place)
}

fn is_unsupplied(table: Table, need: Need, proviso: Str) -> Bool {
  others = table.needles_in(need.line()).filter(needle => proviso.contains(needle.name()))
  not table.endings(need.line()).any(ending => {
    need.is_met_by(added_force(table, ending, need))
      and others.all(needle => table.satisfies(ending, needle, need.axis))
  })
}

// `needs` is a list such as "1 for row 2, 2 for row 3 and 1 for row 5".
fn is_overspent(table: Table, need: Need, left: Int, kind: Str, needs: Str) -> Bool {
  counted = charges_called(kind) else fail Unreadable {}
  var lines = List<Line>(), sum = 0
  for item in needs.replace(" and ", ", ").split_text(", ") {
    some([number, label]) = gaps(item, "_ for {need.axis.line_noun} _") else fail Unreadable {}
    (least, line) = (read_number(number), read_line(need.axis, label))
    if lines.has(line) or not takes_at_least(table, line, counted, least) { return false }
    lines.push(line)
    sum += least
  }

  lines.has(need.line()) and left == counted.sum(charge => table.left(charge)) and sum > left
}

fn takes_at_least(table: Table, line: Line, counted: [Int], least: Int) -> Bool {
  needles = table.needles_in(line)
  placed = table.marked(line).count(charge => counted.has(charge))
  not table.endings(line).any(ending => {
    ending.count(charge => counted.has(charge)) < placed + least
      and needles.all(needle => table.satisfies(ending, needle, line.axis))
  })
}

table phrase(piece: Piece) -> Str {
  :blank => "blank"
  :north => "a north pole"
  :south => "a south pole"
}

table charges_called(kind: Str) -> List<Int>? {
  "north pole" or "north poles" => [1]
  "south pole" or "south poles" => [-1]
  "pole" or "poles"             => [1, -1]
  else                          => none
}

fn read_need(name: Str, words: Str) -> Need {
  exact = words.strip_prefix("a force of exactly ")
  force = exact else (words.strip_prefix("a force of at least ") else fail Unreadable {})
  (axis, amount) = read_force(force)
  Need { needle: read_cell(name), axis, amount, is_exact: exact is not none }
}

fn read_force(words: Str) -> (Axis, Int) {
  (number, some(way)) = words.cut(' ') else fail Unreadable {}
  amount = read_number(number)
  match way {
    "to the right" => (:across, amount)
    "to the left" => (:across, -amount)
    "downward" => (:down, amount)
    "upward" => (:down, -amount)
    else => fail Unreadable {}
  }
}

fn read_number(digits: Str) -> Int { digits.parse_digits(10) else fail Unreadable {} }

fn read_cell(name: Str) -> Cell { Cell { row: Int(name[1] - '1'), column: Int(name[0] - 'A') } }

fn read_line(axis: Axis, label: Str) -> Line {
  Line { axis, index: Int(label[0] - if axis == :across { '1' } else { 'A' }) }
}

// What a sentence has in place of each "_" in a pattern.
fn gaps(sentence: Str, pattern: Str) -> List<Text>? {
  parts = pattern.split('_').list()
  var rest = try sentence.strip_prefix(parts[0]), found = List<Text>()
  for part in parts[1..parts.size - 1] {
    (gap, after) = rest.cut_text(part)
    found.push(gap)
    rest = try after
  }

  found.push(try rest.strip_suffix(parts[parts.size - 1]))
  found
}
