import test_tabs { css }
import ./player { open_puzzle, place }

with test_tabs

test "a near miss counts the needles that disagree" {
  tab = open_puzzle("lesson-2")
  place(tab, "north", "B1")
  place(tab, "south", "B3")
  expect tab.texts(css(".news")) == ["Every pole is placed, but 1 needle doesn't agree."]
}

test "the last puzzle of all leads nowhere, and nothing comes before a level's first" {
  set_time_limit(120s)
  tab = open_puzzle("fiendish-999")
  expect tab.is_disabled("Next puzzle")
  place(tab, "north", "C4 F4 A6 E7 G7")
  place(tab, "south", "E2 C3 D4 G5 F6")
  expect tab.is_visible("Every needle agrees") and tab.count(css(".finish button")) == 0
  tab.click("Gentle")
  expect tab.texts(css("h2")) == ["Gentle 1"] and tab.is_disabled("Previous puzzle")
}
