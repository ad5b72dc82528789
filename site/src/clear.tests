import random
import test_tabs
import ./player { drawn, open_puzzle, place, symbol }

with test_tabs

test "each puzzle's Clear can be undone and redone, after a reload or a change of puzzle" {
  tab = open_puzzle("lesson-4")
  place(tab, "north", "B1 D1")
  tab.click("Clear")
  for _ in 0..3 { tab.click("Previous puzzle") }
  place(tab, "north", "B1")
  tab.click("Clear")
  if each(true, false) { tab.reload() }
  for _ in 0..3 { tab.click("Next puzzle") }
  expect drawn(tab) == "o.o. .... .... o.o." and tab.is_enabled("Undo")
  tab.click("Undo")
  expect drawn(tab) == "oNoN .... .... o.o." and tab.is_disabled("Undo")
  tab.click("Redo")
  expect drawn(tab) == "o.o. .... .... o.o."
  for _ in 0..3 { tab.click("Previous puzzle") }
  tab.click("Undo")
  expect drawn(tab) == "oNo ... o.o"
}

test "a Clear that another move has followed can't be undone after a reload" {
  tab = open_puzzle("lesson-4")
  place(tab, "north", "B1")
  tab.click("Clear")
  place(tab, "blank", "A2")
  tab.reload()
  expect drawn(tab) == "o.o. x... .... o.o." and tab.is_disabled("Undo")
}

test "a Clear can be undone in another tab, but only once" {
  (first, second) = (open_puzzle("lesson-1"), open_puzzle("lesson-1"))
  place(first, "north", "B1")
  first.click("Clear")
  second.click("Undo")
  expect drawn(first) == "oNo ... o.o" and first.is_disabled("Undo") and second.is_disabled("Undo")
}

// A plain model of one puzzle: how A3 and B3 looked after each move, and whether that was a Clear.
data Moves { made: List<(Text, Bool)> = [("..", false)], undone: List<(Text, Bool)> = [] }

fn Moves.row(self) -> Text { @made[@made.size - 1].0 }

fn Moves.make(edit self, row: Str, is_clear: Bool) {
  @made.push((row, is_clear))
  @undone = []
}

fn Moves.leave(edit self) {
  kept = if @made[@made.size - 1].1 { 2 } else { 1 }
  @made.remove_range(0, @made.size - kept)
  @undone = []
}

test "however a table is left, its last move can be undone just if that was a Clear" {
  set_time_limit(120s)
  var rng = random.new(each(0..8))
  tab = open_puzzle("lesson-3")
  var puzzles = [Moves {}, Moves {}], open = 0
  for _ in 0..50 {
    edit moves = puzzles[open]

    // An empty table is left more often, since that's where there may be something to undo.
    match rng.below(if moves.row() == ".." and rng.chance(0.3) { 2 } else { 9 }) {
      0 => {
        tab.reload()
        moves.leave()
      }
      1 => {
        tab.click(if open == 0 { "Next puzzle" } else { "Previous puzzle" })
        moves.leave()
        open = 1 - open
      }
      2 | 3 if moves.row() != ".." => {
        tab.click("Clear")
        moves.make("..", true)
      }
      4 | 5 if moves.made.size > 1 => {
        tab.click("Undo")
        moves.undone.push(moves.made.remove(moves.made.size - 1))
      }
      6 | 7 if not moves.undone.is_empty() => {
        tab.click("Redo")
        moves.made.push(moves.undone.remove(moves.undone.size - 1))
      }
      else => {
        column = rng.below(2)
        place(tab, "blank", ["A3", "B3"][column])
        var row = moves.row().into_bytes()
        row[column] = if row[column] == '.' { 'x' } else { '.' }
        moves.make(row.utf8_lossy(), false)
      }
    }

    expect symbol(tab, "A3") + symbol(tab, "B3") == puzzles[open].row()
    expect tab.is_enabled("Undo") == (puzzles[open].made.size > 1)
    expect tab.is_disabled("Redo") == puzzles[open].undone.is_empty()
  }
}
