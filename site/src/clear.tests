import test_tabs
import ./player { drawn, open_puzzle, place }

with test_tabs

test "each puzzle's Clear can be undone and redone, after a reload or a change of puzzle" {
  tab = open_puzzle("lesson-4")
  place(tab, "north", "B1 D1")
  tab.click("Clear")
  for _ in 0..3 { tab.click("Previous puzzle") }
  place(tab, "north", "B1")
  tab.click("Clear")
  if each(true, false) { tab.reload() }
  for _ in 0..3 { tab.click("Next puzzle") }
  expect drawn(tab) == "o.o. .... .... o.o." and tab.is_enabled("Undo")
  tab.click("Undo")
  expect drawn(tab) == "oNoN .... .... o.o." and tab.is_disabled("Undo")
  tab.click("Redo")
  expect drawn(tab) == "o.o. .... .... o.o."
  for _ in 0..3 { tab.click("Previous puzzle") }
  tab.click("Undo")
  expect drawn(tab) == "oNo ... o.o"
}

test "a Clear that another move has followed can't be undone after a reload" {
  tab = open_puzzle("lesson-4")
  place(tab, "north", "B1")
  tab.click("Clear")
  place(tab, "blank", "A2")
  tab.reload()
  expect drawn(tab) == "o.o. x... .... o.o." and tab.is_disabled("Undo")
}
