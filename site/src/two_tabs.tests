// Tabs that play at the same time, on a save that's working.
import random
import test_tabs { css }
import ./player {
  drawn, open_puzzle, pencil, place, read_save, read_save_text, save_elsewhere, write_save,
  write_save_text,
}

with test_tabs

test "two tabs share a puzzle's marks, and neither can undo the other's" {
  (first, second, third) =
    (open_puzzle("lesson-4"), open_puzzle("lesson-4"), open_puzzle("lesson-1"))
  place(third, "blank", "B2")
  place(first, "north", "B1")
  place(second, "south", "B4")
  expect drawn(first) == "oNo. .... .... oSo." and drawn(second) == drawn(first)
  expect first.is_disabled("Undo") and third.is_enabled("Undo")
}

test "a move doesn't erase marks that this tab hasn't yet heard of" {
  tab = open_puzzle("lesson-4")
  place(tab, "blank", "A2")
  save_elsewhere(tab, "lesson-4", "xNxNx.......xSx.", is_heard: false)
  tab.click(each("A3, open", "Undo", "Clear"))
  expect tab.is_visible("Another tab has just changed this table, so your move wasn't made.")
  expect tab.is_disabled("Undo") and tab.is_disabled("Redo")
  tab.reload()
  expect drawn(tab) == "oNoN x... .... oSo."
}

test "a move doesn't erase a note that this tab hasn't yet heard of" {
  tab = open_puzzle("lesson-1")
  save_elsewhere(tab, "lesson-1", "xsx...x.x", is_heard: false)
  pencil(tab, "north", "A2")
  expect tab.is_visible("Another tab has just changed this table, so your move wasn't made.")
  expect drawn(tab) == "oso ... o.o"
}

test "a move doesn't erase cleared marks that this tab hasn't yet heard of" {
  tab = open_puzzle("lesson-1")
  save = `{"marks": {"lesson-1": "x.x...x.x"}, "cleared": {"lesson-1": "xNx...x.x"}}`
  write_save_text(tab, save, is_heard: false)
  place(tab, "blank", "A2")
  expect drawn(tab) == "o.o ... o.o"
  tab.click("Undo")
  expect drawn(tab) == "oNo ... o.o"
}

test "a move stays on the table when another tab has just played a different puzzle" {
  tab = open_puzzle("lesson-4")
  save_elsewhere(tab, "lesson-1", "xN", is_heard: false)
  place(tab, "north", "B1")
  expect drawn(tab) == "oNo. .... .... o.o." and tab.is_enabled("Undo")
}

test "a win is saved again if another tab's save crosses it" {
  tab = open_puzzle("lesson-1")
  place(tab, "north", "B1")
  before = read_save_text(tab)
  place(tab, "south", "B3")
  write_save_text(tab, before)
  expect read_save(tab).solved == ["lesson-1"] and tab.is_visible("1 solved at this level")
}

test "whenever two tabs' moves cross, each changes only its own cell, and no win is lost" {
  set_time_limit(120s)
  var rng = random.new(each(0..8))
  tab = open_puzzle("lesson-1")
  place(tab, "blank", "B1")

  // The middle row's letters are the 4th to the 6th.
  var marks = "xxx...x.x".bytes.list(), wins = List<Text>(), shown = copy marks
  for turn in 1..=25 {
    (column, is_heard) = (rng.below(3), rng.chance(0.5))
    var toggled = copy marks, other = read_save(tab)
    toggled[3 + column] = if marks[3 + column] == '.' { 'x' } else { '.' }
    if rng.chance(0.5) {
      tab.click(css("#cell-{["A2", "B2", "C2"][column]}"))
      if shown == marks { marks = toggled }
      shown = marks
    } else {
      if rng.chance(0.5) { marks = toggled } else { wins.push("gentle-{turn}") }
      other.marks["lesson-1"] = marks.utf8_lossy()
      other.solved = wins
      write_save(tab, other, is_heard: is_heard)
      if is_heard { shown = marks }
    }

    expect read_save(tab).marks.get("lesson-1") == marks.utf8_lossy()
    expect read_save(tab).solved == wins
    expect drawn(tab) == "oxo {shown[3..6].utf8_lossy()} o.o"
  }
}
