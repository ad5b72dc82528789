import test_tabs { css, open_tab }
import ./player { drawn, open_puzzle, place }

with test_tabs

test "a first visit opens the first lesson" {
  tab = open_tab(each("/", "/?puzzle=nonsense", "/?puzzle=lesson-7"))
  expect drawn(tab) == "o.o ... o.o"
  expect tab.has_text(css(".goal"), "Push and pull")
}

test "after Back from an address with a fragment, the address still links to the open puzzle" {
  tab = open_puzzle("lesson-4")
  tab.visit("/?puzzle=lesson-4#news")
  tab.click("Next puzzle")
  tab.back()
  expect tab.address() == "/?puzzle={tab.texts(css("h2"))[0].lower_ascii().replace(" ", "-")}"
}

test "a link to a puzzle that doesn't exist opens the last one that was open" {
  tab = open_puzzle("steady-40")
  tab.visit("/?puzzle=steady-1000")
  expect tab.texts(css("h2")) == ["Steady 40"] and tab.address() == "/?puzzle=steady-40"
}

test "nothing from a large puzzle carries over to a small one" {
  tab = open_puzzle("lesson-4")
  place(tab, "blank", "D3")
  tab.click(css("#cell-C4"))
  tab.click("Hint")
  tab.click("Previous puzzle")
  tab.click("Previous puzzle")
  expect drawn(tab) == "o.o ... o.." and tab.is_disabled("Undo")
  expect tab.count(css(".hint, .inspector")) == 0
}

test "moves can be undone and redone, Clear is one of them, and a refusal isn't" {
  tab = open_puzzle("lesson-4")
  expect tab.is_disabled("Undo") and tab.is_disabled("Redo") and tab.is_disabled("Clear")
  place(tab, "north", "B1 D1 D2")
  tab.click("Clear")
  expect drawn(tab) == "o.o. .... .... o.o."
  tab.click("Undo")
  tab.click("Undo")
  expect drawn(tab) == "oNo. .... .... o.o."
  tab.click("Redo")
  expect drawn(tab) == "oNoN .... .... o.o."
}
