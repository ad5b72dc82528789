import random
import ./catalog { Level, PuzzleId }
import ./grid { Axis }
import ./physics { poles, total }
import ./sketches { cell }

test "a wrong mark is pointed out before any step, whether it's a pole or a blank" {
  lesson = PuzzleId { level: :lesson, number: 1 }.puzzle()
  var position = Position(lesson.clues)
  position.set(cell("B3"), each(Piece.north, Piece.blank))
  expect hint_for(lesson, position) == :mistake(cell("B3"))
}

test "hints finish a puzzle from any right marks, and each of them names a force" {
  set_time_limit(120s)
  id = PuzzleId { level: Level.all[each(0..5)], number: each(1..=6) }
  hidden = id.puzzle()
  var rng = random.new(id.number)
  for share_marked in [0.0, 0.2, 0.5] {
    var position = Position(hidden.clues)
    for at in hidden.solution.cells() {
      if position.is_open(at) and rng.chance(share_marked) {
        position.set(at, hidden.solution.at(at))
      }
    }

    while not position.is_solved() {
      some(:step(step)) = hint_for(hidden, position) else panic("there's no step to take")
      expect position.is_open(step.cell) and step.piece == hidden.solution.at(step.cell)
      expect not step.missing_forces().is_empty()
      for (_, dead_end) in step.dead_ends {
        if dead_end is :overspent(_, budget) {
          expect budget.needs.sum(it => it.1) > budget.left >= 0
        }
      }

      position.set(step.cell, step.piece)
    }
  }
}

test "wrong notes are hinted in reading order, and right ones never change a hint" {
  set_time_limit(120s)
  id = PuzzleId { level: Level.all[each(0..5)], number: each(1..=3) }
  hidden = id.puzzle()
  var rng = random.new(id.number), wrong = List<Cell>()
  var plain = Position(hidden.clues), noted = Position(hidden.clues)
  for at in hidden.solution.cells().filter(it => plain.is_open(it)) {
    pole = poles[rng.below(2)]
    noted.add_note(at, pole)
    if pole == hidden.solution.at(at) { wrong.push(at) }
  }

  for at in wrong.sorted_by(it => (it.row, it.column)) {
    expect hint_for(hidden, noted) == :wrong_note(at)
    noted.set(at, none)
  }

  while hint_for(hidden, plain) is some(:step(step)) {
    expect hint_for(hidden, noted) == :step(step)
    plain.set(step.cell, step.piece)
    noted.set(step.cell, step.piece)
  }

  expect noted.is_solved()
}

// Every total that legal moves in the open cells of a needle's line could give it.
fn reachable_totals(position: Position, needle: Cell, axis: Axis) -> List<Int> {
  line = position.layout.cells().filter(at => at.line(axis) == needle.line(axis))
  open =
    line.first_where(at => position.is_open(at)) else return [total(position.layout, needle, axis)]
  var totals = List<Int>()
  for piece in Piece.all {
    var next = copy position
    next.set(open, piece) catch _ { continue }
    totals += reachable_totals(next, needle, axis)
  }

  totals
}

test "when a hint says that nothing else could supply a force, no legal moves do" {
  set_time_limit(120s)
  hidden = PuzzleId { level: :steady, number: each(1..=10) }.puzzle()
  var position = Position(hidden.clues), checked = 0
  while hint_for(hidden, position) is some(:step(step)) {
    for (piece, dead_end) in step.dead_ends {
      :unsupplied(missing, []) = dead_end else continue
      var supposed = copy position
      supposed.set(step.cell, piece)
      so_far = total(supposed.layout, missing.needle, missing.axis)
      for reached in reachable_totals(supposed, missing.needle, missing.axis) {
        excess = reached - so_far - missing.amount
        expect if missing.is_exact { excess != 0 } else { excess * missing.amount < 0 }
        checked += 1
      }
    }

    position.set(step.cell, step.piece)
  }

  expect checked > 0
}
