// What the save keeps, and that old saves still open.
import test_tabs { css, open_tab }
import ./player { drawn, open_puzzle, open_with_save, place, read_save_text, save_elsewhere }
import ./sketches { saved_letters }

with test_tabs

test "each level keeps its place and its marks, even after the page is closed" {
  tab = open_puzzle("lesson-4")
  place(tab, "north", "B1")
  place(tab, "south", "A2")
  place(tab, "blank", "D3")
  tab.click("Gentle")
  tab.click("Next puzzle")
  tab.visit("/")
  expect tab.texts(css("h2")) == ["Gentle 2"]
  tab.click("Learn")
  expect drawn(tab) == "oNo. S... ...x o.o."
}

test "undoing and redoing are saved like any other move" {
  (tab, watcher) = (open_puzzle("lesson-1"), open_puzzle("lesson-1"))
  place(tab, "north", "B1")
  tab.click("Undo")
  expect drawn(watcher) == "o.o ... o.o"
  tab.click("Redo")
  expect drawn(watcher) == "oNo ... o.o"
}

test "a save with every field opens where it was left, and opening it changes nothing" {
  save = `{"marks":{"lesson-1":"xNx...xSx","lesson-2":"xsxn..x..","lesson-4":""},`
    + `"cleared":{"lesson-4":"xNxN........x.x."},"solved":["lesson-1"],`
    + `"recent":["gentle-250","lesson-4"],"origin":{"damaged":7}}`
  tab = open_with_save("/", save)
  expect tab.texts(css("h2, .tally")) == ["Lesson 4", "1 solved at this level"]
  expect drawn(tab) == "o.o. .... .... o.o." and tab.count(css("[role='alert'], .toast")) == 0
  expect read_save_text(tab) == save
  tab.click("Undo")
  expect drawn(tab) == "oNoN .... .... o.o."
  for _ in 0..2 { tab.click("Previous puzzle") }
  expect drawn(tab) == "oso n.. o.."
  tab.click("Gentle")
  expect tab.texts(css("h2")) == ["Gentle 250"]
}

test "a save from before Clears were kept opens with its marks, its wins and its place" {
  marks = `{"lesson-1":"x.x...x.x","lesson-4":"xNx.x.......xSx."}`
  tab = open_with_save("/", `{"marks":` + marks + `,"solved":["lesson-1"],"recent":["lesson-4"]}`)
  expect drawn(tab) == "oNo. x... .... oSo." and tab.is_visible("1 solved at this level")
  tab.visit("/?puzzle=lesson-1")
  expect drawn(tab) == "o.o ... o.o" and tab.count(css(".done")) == 1 and tab.is_disabled("Undo")
}

// test/every_puzzle.stet pins them all, but as native code. This runs the page's own JavaScript.
test "an old link opens the same table, and an old save still solves it" {
  set_time_limit(120s)
  (slug, sketch) = each(
    ("gentle-999", "o.o. oN.o oS.o N..S"),
    ("steady-999", "oS.o. No.S. o..o. .o..S oNooN"),
    ("tricky-999", "o..Noo ..NooS oSo.S. .N.o.o ..o.No ...oS."),
    ("fiendish-999", "...oo.. ..o.So. ..So... o.NS.No o.o.ooS N..o.S. o...NoN"),
  )
  tab = open_tab("/")
  save_elsewhere(tab, slug, saved_letters(sketch))
  tab.visit("/?puzzle={slug}")
  expect drawn(tab) == sketch and tab.is_visible("Every needle agrees")
}
