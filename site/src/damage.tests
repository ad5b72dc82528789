// A save that's damaged or wiped while tabs are open.
import test_tabs { BrowserTab, css }
import ./player { drawn, open_puzzle, place }

with test_tabs

fn cut_save_short(tab: BrowserTab, is_heard: Bool) {
  save = tab.stored(:local, "needles") else panic("a visit is saved")
  tab.store(:local, "needles", save[..save.size - 5], is_heard: is_heard)
}

fn win_one_lesson_and_begin_the_next() -> BrowserTab {
  tab = open_puzzle("lesson-1")
  place(tab, "north", "B1")
  place(tab, "south", "B3")
  tab.click("On to Lesson 2")
  place(tab, "north", "B1")
  tab
}

test "a second tab that opens on a damaged save leaves the first tab its marks and wins" {
  first = win_one_lesson_and_begin_the_next()
  cut_save_short(first, each(false, true))
  _ = open_puzzle("gentle-1")
  expect drawn(first) == "oNo ... o.." and first.is_visible("1 solved at this level")
  expect first.is_enabled("Undo") and first.count(css(".toast")) == 0
  place(first, "blank", "A2")
  first.reload()
  expect drawn(first) == "oNo x.. o.." and first.is_visible("1 solved at this level")
}

test "the first tab's games are saved again along with what the second has played" {
  first = win_one_lesson_and_begin_the_next()
  cut_save_short(first, each(false, true))
  second = open_puzzle("gentle-1")
  place(second, "blank", "C4")
  place(first, "blank", "A2")
  for tab in [first, second] { tab.reload() }

  expect drawn(first) == "oNo x.. o.." and first.is_visible("1 solved at this level")
  expect drawn(second) == "..o. o.o. ..o. oox."
  first.click("Previous puzzle")
  expect drawn(first) == "oNo ... oSo"
}
