import random
import test_tabs { css }
import ./player { drawn, is_warning, open_puzzle, place, read_save, save_elsewhere, write_save }
import ./sketches { saved_letters }

with test_tabs

test "a move doesn't erase marks that this tab hasn't yet heard of" {
  tab = open_puzzle("lesson-4")
  place(tab, "blank", "A2")
  save_elsewhere(tab, "lesson-4", "xNxNx.......xSx.", is_heard: false)
  tab.click(each("A3, open", "Undo", "Clear"))
  expect tab.is_visible("Another tab has just changed this table, so your move wasn't made.")
  expect tab.is_disabled("Undo") and tab.is_disabled("Redo")
  tab.reload()
  expect drawn(tab) == "oNoN x... .... oSo."
}

test "a move stays on the table when another tab has just played a different puzzle" {
  tab = open_puzzle("lesson-4")
  save_elsewhere(tab, "lesson-1", "xN", is_heard: false)
  place(tab, "north", "B1")
  expect drawn(tab) == "oNo. .... .... o.o." and tab.is_enabled("Undo")
}

test "whenever two tabs' moves cross, each changes only its own cell, and no win is lost" {
  set_time_limit(120s)
  var rng = random.new(each(0..8))
  tab = open_puzzle("lesson-1")
  place(tab, "blank", "B1")

  // The middle row's letters are the 4th to the 6th.
  var marks = "xxx...x.x".bytes.list(), wins = List<Text>(), shown = copy marks
  for turn in 1..=25 {
    (column, is_heard) = (rng.below(3), rng.chance(0.5))
    var toggled = copy marks, other = read_save(tab)
    toggled[3 + column] = if marks[3 + column] == '.' { 'x' } else { '.' }
    if rng.chance(0.5) {
      tab.click(css("#cell-{["A2", "B2", "C2"][column]}"))
      if shown == marks { marks = toggled }
      shown = marks
    } else {
      if rng.chance(0.5) { marks = toggled } else { wins.push("gentle-{turn}") }
      other.marks["lesson-1"] = marks.utf8_lossy()
      other.solved = wins
      write_save(tab, other, is_heard: is_heard)
      if is_heard { shown = marks }
    }

    expect read_save(tab).marks.get("lesson-1") == marks.utf8_lossy()
    expect read_save(tab).solved == wins
    expect drawn(tab) == "oxo {shown[3..6].utf8_lossy()} o.o"
  }
}

test "a tab that can't save goes on saying so, until there's room" {
  tab = open_puzzle("lesson-1")
  tab.set_storage_full(true)
  place(tab, "north", "B1")
  place(tab, "blank", "A2 B2")
  expect read_save(tab).marks.is_empty()
  expect tab.has_text(css("main"), "Your moves aren't being saved")
  tab.set_storage_full(false)
  open_puzzle("lesson-2").close()
  place(tab, "blank", "C2")
  expect read_save(tab).marks.get("lesson-1") == "xNxxxxx.x"
  expect not tab.has_text(css("main"), "Your moves aren't being saved")
}

test "however storage fills and empties, a move is either saved or warned of" {
  set_time_limit(120s)
  var rng = random.new(each(0..8))
  tab = open_puzzle("lesson-4")
  for cell in "B1 D1 A2 B2 C2 D2 A3 B3".words() {
    tab.set_storage_full(rng.chance(0.3))
    if rng.chance(0.2) { open_puzzle("lesson-{1 + rng.below(3)}").close() }
    place(tab, "blank", cell)
    letters = saved_letters(drawn(tab))
    expect is_warning(tab) == (read_save(tab).marks.get("lesson-4") != letters)
  }
}

test "after Back from an address with a fragment, the address still links to the open puzzle" {
  tab = open_puzzle("lesson-4")
  tab.visit("/?puzzle=lesson-4#news")
  tab.click("Next puzzle")
  tab.back()
  expect tab.address() == "/?puzzle={tab.texts(css("h2"))[0].lower_ascii().replace(" ", "-")}"
}
