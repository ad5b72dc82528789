import test_tabs
import ./player { drawn, open_puzzle, place, save_elsewhere }

with test_tabs

test "a move doesn't erase marks that this tab hasn't yet heard of" {
  tab = open_puzzle("lesson-4")
  place(tab, "blank", "A2")
  save_elsewhere(tab, "lesson-4", "xNxNx.......xSx.", is_heard: false)
  tab.click(each("A3, open", "Undo", "Clear"))
  tab.reload()
  expect drawn(tab) == "oNoN x... .... oSo."
}

test "a move stays on the table when another tab has just played a different puzzle" {
  tab = open_puzzle("lesson-4")
  save_elsewhere(tab, "lesson-1", "xN", is_heard: false)
  place(tab, "north", "B1")
  expect drawn(tab) == "oNo. .... .... o.o." and tab.is_enabled("Undo")
}
