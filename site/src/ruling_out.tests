import random
import /test/plain_table { Table, charge_of }
import ./catalog { Level, PuzzleId }
import ./lessons { sketched_clues }
import ./sketches { cell }

// Tries every ending of the needle's two lines, on a table that has its own physics.
fn slowly_ruled_out(position: Position, needle: Cell) -> Position? {
  table = Table(position)
  var expected = copy position
  for axis in Axis.all {
    cells = position.layout.cells().filter(at => at.line(axis) == needle.line(axis))
    endings = table.endings(needle.line(axis)).filter(charges => {
      table.satisfies(charges, needle, axis)
        and cells.all(at => position.note(at).map(it => charge_of(it)) != charges[at.place(axis)])
    })

    if endings.is_empty() { return none }
    for place, at in cells {
      if table.charges.at(at) is not none { continue }
      expected.set(at, none)
      match (endings.any(it => it[place] == 1), endings.any(it => it[place] == -1)) {
        (false, false) => expected.set(at, :blank)
        (false, true) => expected.add_note(at, :north)
        (true, false) => expected.add_note(at, :south)
        (true, true) => continue
      }
    }
  }

  expected
}

test "whatever is marked and noted, rightly or not, a needle rules out what a slow search does" {
  set_time_limit(120s)
  id = PuzzleId { level: Level.all[each(0..5)], number: each(1..=4) }
  clues = id.puzzle().clues
  var rng = random.new(id.number)
  for share in [0.0, 0.1, 0.3, 0.6] {
    var position = Position(clues)
    for at in clues.needles.cells() {
      if rng.chance(share) { position.add_note(at, poles[rng.below(2)]) }
      if rng.chance(share) {
        position.set(at, Piece.all[rng.below(3)]) catch _ { continue }
      }
    }

    for needle in clues.needles.cells().filter(at => clues.has_compass(at)) {
      ruled = ruled_out_by(position, needle)
      expect ruled == slowly_ruled_out(position, needle)
      if ruled is some(next) { expect ruled_out_by(next, needle) == next }
    }
  }
}

test "a needle can't count on a pole when there are none left to place" {
  var position = Position(sketched_clues("N..o .... .... o..S"))
  expect ruled_out_by(position, cell("D1"))?.is_open(cell("B1")) == true
  position.set(cell("B2"), :north)
  expect ruled_out_by(position, cell("D1")) is none
}
