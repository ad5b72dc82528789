import random
import ./catalog { Level, PuzzleId }
import ./hints { hint_for }
import ./physics { poles }
import ./sketches { cell }

// Puts a cell right among some north and south poles, and names the cells that were emptied.
fn taken_back_for(name: Str, lesson: Int, norths: Str, souths: Str) -> Text {
  hidden = PuzzleId { level: :lesson, number: lesson }.puzzle()
  var position = Position(hidden.clues)
  for at in norths.words() { position.set(cell(at), :north) }
  for at in souths.words() { position.set(cell(at), :south) }

  mend = put_right(hidden, edit position, cell(name))
  expect position.mark(cell(name)) == hidden.solution.at(cell(name))
  expect mend.taken_back.all(at => position.is_open(at))
  mend.taken_back.map(at => at.name()).join(" ")
}

// Lesson 4 hides north poles at B1 and D1, and south poles at B4 and D4.
test "a wrong pole that isn't in the way stays" {
  expect taken_back_for("B1", 4, "C3", "B1 C2") == ""
  expect taken_back_for("B2", 4, "B2 C3", "A2 D2") == ""
}

test "like poles beside the right one are taken back, and that frees a pole too" {
  expect taken_back_for("B1", 4, "B2", "B1") == "B2"
  expect taken_back_for("B4", 4, "B4", "A2 B3") == "B3"
  expect taken_back_for("D2", 5, "C2 D3", "D2") == "C2 D3"
}

test "if no pole is left to place, the first wrong one is taken back, and never a right one" {
  expect taken_back_for("B1", 1, "B3", "B1") == "B3"
  expect taken_back_for("B1", 4, "D1 C3", "B1") == "C3"
  expect taken_back_for("B1", 4, "D2 A3", "B1") == "D2"
}

fn right_marks(hidden: Puzzle, position: Position) -> List<Cell> {
  hidden.solution.cells().filter(at => position.mark(at) == hidden.solution.at(at))
}

test "from any marks and notes, each hint adds one right mark and loses none, up to a win" {
  set_time_limit(120s)
  id = PuzzleId { level: Level.all[each(0..5)], number: each(1..=3) }
  hidden = id.puzzle()
  var rng = random.new(id.number)
  for share in [0.2, 0.6, 1.0] {
    var position = Position(hidden.clues), cells = hidden.solution.cells()
    rng.shuffle(edit cells)
    for at in cells {
      if rng.chance(share) { position.add_note(at, poles[rng.below(2)]) }
      if rng.chance(share) {
        position.set(at, Piece.all[rng.below(3)]) catch _ { continue }
      }
    }

    while not position.is_solved() {
      before = right_marks(hidden, position)
      hint = hint_for(hidden, position) else panic("there's always a hint")
      if hint is :step(step) {
        position.set(step.cell, step.piece)
      } else {
        _ = put_right(hidden, edit position, hint.cell())
      }

      expect not before.has(hint.cell())
      expect right_marks(hidden, position)
        == hidden.solution.cells().filter(at => before.has(at) or at == hint.cell())
    }
  }
}
