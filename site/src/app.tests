import test_tabs { css, open_tab }
import ./player { drawn, label, open_puzzle, place }

with test_tabs

test "Lesson 1 goes as README.md shows it" {
  tab = open_tab("/")
  for (cell, way) in [("A1", "left"), ("C1", "right"), ("A3", "right"), ("C3", "left")] {
    expect label(tab, cell) == "{cell}, needle points {way}"
  }

  tab.click(css("#cell-A1"))
  expect tab.is_visible("The needle at A1 points left")
    and tab.is_visible("Row 1 must turn it left")
  place(tab, "north", "B1")
  expect tab.texts(css(".sum-across .total b")) == ["2 left ✓"]
  expect tab.count(css("#cell-A1 .seal, #cell-C1 .seal")) == 2
  tab.click("Hint")
  expect tab.is_visible(
    "The needle at A3 needs a force of at least 1 to the right. What could supply it?"
  )
  tab.click("Show me")
  expect tab.is_visible("B3 must be a south pole")
  place(tab, "south", "B3")
  expect drawn(tab) == "oNo ... oSo" and tab.count(css(".filings")) == 1
  expect tab.is_visible("Every needle agrees")
}

test "a puzzle says how many poles it hides" {
  expect open_puzzle("steady-1").texts(css(".goal b")) == ["Find 3 north and 3 south poles."]
}

test "the rules show how a pole weakens, and keys don't reach the table behind them" {
  tab = open_tab("/")
  tab.click("How to play")
  expect tab.texts(css(".falloff small")).join(", ")
    == "4 right, 3 right, 2 right, 1 right, 4 left, 3 left, 2 left, 1 left"
  tab.press("h")
  tab.click("Back to the table")
  expect tab.count(css("dialog, .hint")) == 0
}

test "the rules explain Pencil and Rule out, and list their keys" {
  tab = open_tab("/")
  tab.click("How to play")
  expect tab.is_visible("Pencil and Rule out") and tab.count(css("dialog .not-north")) == 1
  expect tab.has_text(css("dialog dl"), "Pencil") and tab.has_text(css("dialog dl"), "Rule out")
}

test "the rules explain Put it right" {
  tab = open_tab("/")
  tab.click("How to play")
  expect tab.has_text(css("dialog"), "Put it right replaces it with what's really there")
}

test "nothing that's done at random breaks the page" {
  set_time_limit(120s)
  open_puzzle(each("lesson-1", "steady-3")).run_random_steps(50)
}
