import test_tabs { css }
import ./player { drawn, open_puzzle }

with test_tabs

test "a puzzle can be solved by keys alone, and the cursor stops at the edges" {
  tab = open_puzzle("lesson-1")
  tab.focus(css("#cell-A1"))
  for key in "up left right n down x right right x backspace".words() { tab.press(key) }
  expect drawn(tab) == "oNo .x. o.o" and tab.is_focused(css("#cell-C2"))
  tab.press("ctrl+z")
  expect drawn(tab) == "oNo .xx o.o"
  for key in "ctrl+shift+z left down s".words() { tab.press(key) }
  expect drawn(tab) == "oNo .x. oSo" and tab.is_visible("Every needle agrees")
}

test "Tab stops at one cell, even after moving to a smaller table" {
  tab = open_puzzle("lesson-3")
  tab.focus(css("#cell-D4"))
  expect tab.attribute(css(".cell[tabindex='0']"), "id") == "cell-D4"
  tab.click("Previous puzzle")
  expect tab.attribute(css(".cell[tabindex='0']"), "id") == "cell-A1"
}

test "H steps through a hint, but not by being held down" {
  tab = open_puzzle("lesson-1")
  tab.key_down("h")
  tab.key_repeat("h")
  tab.key_up("h")
  expect tab.is_visible("Show me")
  tab.press("h")
  tab.press("h")
  expect drawn(tab) == "oNo ... o.o"
}

test "Enter selects a compass, marks a cell, and takes the mark back" {
  tab = open_puzzle("lesson-1")
  tab.focus(css("#cell-A1"))
  tab.press("enter")
  expect tab.is_visible("The needle at A1 points left")
  for key in ["right", "enter"] { tab.press(key) }
  expect drawn(tab) == "oNo ... o.o" and tab.texts(css(".sum-across .total b")) == ["2 left ✓"]
  tab.press("enter")
  expect drawn(tab) == "o.o ... o.o"
}
