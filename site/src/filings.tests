import test_tabs { css }
import ./lessons { sketched_layout }
import ./player { drawn, open_puzzle, place }

with test_tabs

test "filings are scattered only when the last pole is right, and then the marks stay put" {
  tab = open_puzzle("lesson-1")
  place(tab, "north", "B1")
  place(tab, "south", "B2")
  expect tab.count(css(".filings")) == 0
  expect tab.texts(css(".news")) == ["Every pole is placed, but 2 needles don't agree."]
  place(tab, "south", "B2 B3")
  expect tab.attribute(css(".filings path:first-child"), "d")
    == pinches(scatter(sketched_layout(".N. ... .S.")))[0]
  expect tab.is_visible("Every needle agrees") and tab.is_disabled("Hint")
  place(tab, "south", "B3")
  expect drawn(tab) == "oNo ... oSo"
  tab.click("Undo")
  expect tab.count(css(".filings")) == 0 and drawn(tab) == "oNo ... o.o"
}

test "a finished table takes no marks by key or by right click, and gives no hint" {
  tab = open_puzzle("lesson-1")
  place(tab, "north", "B1")
  place(tab, "south", "B3")
  tab.right_click(css("#cell-A2"))
  for key in "h h h backspace x".words() {
    tab.press_in(css("#cell-B3"), key)
    expect drawn(tab) == "oNo ... oSo" and tab.count(css(".hint, .hinted, .cited")) == 0
  }
}
