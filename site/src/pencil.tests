import test_tabs { css }
import ./player { drawn, label, open_puzzle, pencil, pick_up, place, symbol }

with test_tabs

test "Pencil turns the poles into notes, two of which make a blank" {
  tab = open_puzzle("lesson-4")
  expect not tab.is_checked("Pencil")
  tab.press("p")
  expect tab.is_checked("Pencil")
    and tab.texts(css(".tool b")) == ["Not north", "Not south", "Blank"]
  for (pole, letter, words) in [
    ("north", "n", "not north"), ("south", "x", "blank"), ("north", "s", "not south"),
    ("south", ".", "open"),
  ] {
    place(tab, pole, "B2")
    expect symbol(tab, "B2") == letter and label(tab, "B2") == "B2, {words}"
  }

  tab.press("p")
  expect tab.texts(css(".tool b")) == ["North", "South", "Blank"]
  expect tab.texts(css(".tool small")) == ["2 to place", "2 to place", "no pole"]
}

test "a pole refuses a note, but a note refuses no mark, and only Undo brings it back" {
  tab = open_puzzle("lesson-4")
  place(tab, "north", "B1")
  pencil(tab, "south", "B2")
  pencil(tab, "north", "D1")
  pencil(tab, each("north", "south"), "B1")
  expect tab.is_visible("Take that pole back first.")
  place(tab, "north", "B2")
  expect tab.is_visible("Like poles never share a side, and there's a north pole at B1.")
  expect drawn(tab) == "oNon .s.. .... o.o."
  expect tab.texts(css(".tool small")) == ["1 to place", "2 to place", "no pole"]
  place(tab, "north", "D1")
  expect symbol(tab, "D1") == "N"
  place(tab, "north", "D1")
  expect symbol(tab, "D1") == "."
  for _ in 0..2 { tab.click("Undo") }
  expect drawn(tab) == "oNon .s.. .... o.o."
  tab.click("Undo")
  expect symbol(tab, "D1") == "."
  tab.click("Redo")
  expect symbol(tab, "D1") == "n"
}

test "with Pencil on, N and S write notes, even from the switch, and Backspace erases one" {
  tab = open_puzzle("lesson-4")
  tab.focus(css("#cell-A2"))
  tab.click("Pencil")
  for key in "n right s right n x right s".words() { tab.press(key) }
  expect drawn(tab) == "o.o. nsxs .... o.o."
  tab.press("backspace")
  expect drawn(tab) == "o.o. nsx. .... o.o."
}

test "Blank, right clicks and compasses ignore Pencil" {
  tab = open_puzzle("lesson-4")
  place(tab, "north", "A2 C2")
  tab.press("p")
  place(tab, "north", "B2 D2 A1")
  expect tab.attribute(css(".inspected"), "id") == "cell-A1"
  tab.press("n")
  expect tab.is_visible("There's never a pole under a compass.")
  for expected in ["xxxx", "...."] {
    for cell in ["C2", "D2"] { tab.right_click(css("#cell-{cell}")) }
    place(tab, "blank", "A2 B2")
    expect drawn(tab) == "o.o. {expected} .... o.o."
  }
}

test "a note is shared, outlasts a Clear, and is hidden while the table is finished" {
  tab = open_puzzle("lesson-1")
  other = open_puzzle("lesson-1")
  tab.click("Pencil")
  place(tab, "north", "A2")
  expect drawn(other) == "o.o n.. o.o"
  tab.click("Clear")
  tab.reload()
  expect drawn(tab) == "o.o ... o.o" and not tab.is_checked("Pencil")
  tab.click("Undo")
  expect drawn(tab) == "o.o n.. o.o"
  place(tab, "north", "B1")
  place(tab, "south", "B3")
  expect tab.is_visible("Every needle agrees") and tab.count(css(".filings")) == 1
  expect drawn(tab) == "oNo ... oSo" and label(tab, "A2") == "A2, open"

  pencil(tab, "south", "A2 B2 B1")
  expect drawn(tab) == "oNo ... oSo" and tab.count(css(".toast")) == 0
  tab.click("Undo")
  expect drawn(tab) == "oNo n.. o.o"
}

test "Rule out pencils what the selected needle tells, as one move, and builds on the notes" {
  tab = open_puzzle("lesson-4")
  tab.press("r")
  expect tab.is_disabled("Rule out") and tab.is_disabled("Undo")
  tab.click(css("#cell-A1"))
  tab.click("Rule out")
  expect drawn(tab) == "oso. x... x... o.o." and tab.count(css(".toast")) == 0
  tab.click("Rule out")
  expect tab.is_visible("The needle at A1 rules out nothing more.")
  tab.click(css("#cell-C1"))
  tab.press("r")
  expect drawn(tab) == "osos x.x. x.x. o.o."
  for _ in 0..2 { tab.click("Undo") }
  expect drawn(tab) == "o.o. .... .... o.o." and tab.is_disabled("Undo")
  tab.click("Rule out")
  expect drawn(tab) == "o.o. ..x. ..x. o.o."
}

test "Rule out keeps like poles apart, even from one in another line" {
  tab = open_puzzle("lesson-5")
  place(tab, "north", "B1 A2")
  if each(false, true) { tab.click("Pencil") }
  tab.click("Rule out")
  expect drawn(tab) == "oNo. oxs. x... o.o."
}

test "if one of a needle's lines can't be finished, Rule out says so, and leaves the other alone" {
  tab = open_puzzle("lesson-4")
  if each(true, false) { place(tab, "south", "B1") } else { pencil(tab, "north", "B1 D1") }
  before = drawn(tab)
  tab.click(css("#cell-A1"))
  tab.click("Rule out")
  expect tab.is_visible("Your marks and notes leave no way to satisfy the needle at A1.")
  expect drawn(tab) == before and before.ends_with(" .... .... o.o.")
}

test "a finished table can't be ruled out from, even with a compass selected" {
  tab = open_puzzle("lesson-1")
  place(tab, "north", "A1 B1")
  place(tab, "south", "B3")
  expect tab.count(css(".inspected")) == 1 and tab.is_disabled("Rule out")
  tab.press("r")
  expect drawn(tab) == "oNo ... oSo" and tab.count(css(".toast")) == 0
}

test "the chosen piece and Pencil outlast a change of puzzle, but not a reload" {
  tab = open_puzzle("lesson-1")
  pick_up(tab, "south")
  tab.click("Pencil")
  tab.click("Next puzzle")
  tab.click(css("#cell-B2"))
  expect drawn(tab) == "o.o .s. o.."
  tab.reload()
  tab.click(css("#cell-B2"))
  expect drawn(tab) == "o.o .N. o.."
}
