import test_tabs { BrowserTab, css }
import ./player { drawn, follow_hint, open_puzzle, pencil, pick_up, place, press_h, save_elsewhere }

with test_tabs

fn news(tab: BrowserTab) -> List<Text> { tab.texts(css(".news h3, .news p")) }

test "Put it right replaces a wrong pole, which the card doesn't give away, in one move" {
  tab = open_puzzle("lesson-4")
  place(tab, "south", "B1")
  tab.click("Hint")
  expect news(tab) == ["One of your marks is wrong"]
  expect tab.texts(css(".hint button")) == ["Show me", "Close hint"]
  tab.click("Show me")
  expect news(tab) == ["Your mark at B1 is wrong"]
  expect tab.texts(css(".hint button")) == ["Put it right", "Remove it", "Close hint"]
  expect tab.texts(css(".hint .primary")) == ["Put it right"]
  tab.click("Put it right")
  expect drawn(tab) == "oNo. .... .... o.o." and news(tab) == ["B1 is a north pole."]
  expect tab.texts(css(".tool small")) == ["1 to place", "2 to place", "no pole"]
  tab.click("Undo")
  expect drawn(tab) == "oSo. .... .... o.o."
  tab.click("Redo")
  expect drawn(tab) == "oNo. .... .... o.o."
}

test "the third H puts a mistake right, and Remove it still only empties the cell" {
  tab = open_puzzle("lesson-4")
  place(tab, "north", "B2")
  press_h(tab, 3)
  expect drawn(tab) == "o.o. .x.. .... o.o." and news(tab) == ["B2 is blank."]
  tab.click("Undo")
  press_h(tab, 2)
  tab.click("Remove it")
  expect drawn(tab) == "o.o. .... .... o.o." and news(tab).is_empty()
}

test "with Pencil on and any piece, marks and then notes are put right, one at a time" {
  tab = open_puzzle("lesson-4")
  place(tab, "blank", "D4")
  tab.click("Pencil")
  place(tab, "south", "B1 B4")
  place(tab, "north", "D1")
  pick_up(tab, each("north", "south", "blank"))
  expect drawn(tab) == "oson .... .... osox"
  for (sketch, said) in [
    ("oson .... .... osoS", "D4 is a south pole."),
    ("osoN .... .... osoS", "D1 is a north pole."),
    ("osoN .... .... oSoS", "B4 is a south pole."),
  ] {
    press_h(tab, 3)
    expect drawn(tab) == sketch and news(tab) == [said]
  }

  press_h(tab, 2)
  expect news(tab)[0] == "B1 must be a north pole" and tab.is_checked("Pencil")
  expect tab.texts(css(".hint button")) == ["Mark it", "Close hint"]
}

test "a wrong note's card has the same buttons, and one Undo brings the note back" {
  tab = open_puzzle("lesson-4")
  pencil(tab, "north", "D1")
  press_h(tab, 2)
  expect news(tab) == ["Your note at D1 is wrong"]
  expect tab.texts(css(".hint button")) == ["Put it right", "Remove it", "Close hint"]
  tab.click("Put it right")
  expect drawn(tab) == "o.oN .... .... o.o."
  tab.click("Undo")
  expect drawn(tab) == "o.on .... .... o.o."
}

test "Put it right can win the table" {
  tab = open_puzzle("lesson-1")
  place(tab, "north", "B1")
  place(tab, "blank", "B3")
  press_h(tab, 3)
  expect news(tab)[..2] == ["B3 is a south pole.", "Every needle agrees"]
  expect tab.count(css(".filings")) == 1 and tab.texts(css(".tally")) == ["1 solved at this level"]
  tab.click("Undo")
  expect drawn(tab) == "oNo ... oxo"
}

test "a mistake that's put right is saved and shared, and the next hint finds the next" {
  (tab, other) = (open_puzzle("lesson-5"), open_puzzle("lesson-5"))
  place(tab, "blank", "B1")
  place(tab, "south", "C3")
  follow_hint(tab, "Put it right")
  expect drawn(tab) == "oNo. o... ..S. o.o." and drawn(other) == drawn(tab)
  tab.reload()
  expect drawn(tab) == "oNo. o... ..S. o.o."
  press_h(tab, 2)
  expect news(tab) == ["Your mark at C3 is wrong"]
  tab.click("Put it right")
  expect drawn(tab) == "oNo. o... ..x. o.o."
}

test "a wrong pole that's needed elsewhere is taken back and named, and one Undo restores it" {
  tab = open_puzzle("lesson-1")
  place(tab, "south", "B1")
  place(tab, "north", "B3")
  follow_hint(tab, "Put it right")
  expect drawn(tab) == "oNo ... o.o" and tab.count(css(".toast")) == 0
  expect news(tab) == [
    "B1 is a north pole.",
    "Your north pole at B3 was wrong too, and was taken back to make room.",
  ]
  tab.click("Undo")
  expect drawn(tab) == "oSo ... oNo" and tab.is_enabled("Redo")
}

test "Put it right takes back and names all the like poles that share a side with the right one" {
  tab = open_puzzle("gentle-999")
  place(tab, "blank", "B2 C3")
  place(tab, "north", "C2 B3")
  place(tab, "south", "B4")
  follow_hint(tab, "Put it right")
  expect drawn(tab) == "o.o. oN.o o.xo .S.."
  expect news(tab) == [
    "B2 is a north pole.",
    "Your north poles at C2 and B3 were wrong too, and were taken back to make room.",
  ]
  tab.click("Undo")
  expect drawn(tab) == "o.o. oxNo oNxo .S.."
}

test "what Put it right said goes with the next move, hint or puzzle" {
  tab = open_puzzle("lesson-4")
  place(tab, "south", "B1")
  follow_hint(tab, "Put it right")
  expect tab.is_visible("B1 is a north pole.")
  tab.click(each("Hint", "Undo", "Clear", "D1, open", "Next puzzle"))
  expect not tab.is_visible("B1 is a north pole.")
}

test "Put it right is refused, and gives nothing away, if another tab has just changed the table" {
  tab = open_puzzle("lesson-4")
  place(tab, "south", "B1")
  press_h(tab, 2)
  save_elsewhere(tab, "lesson-4", "xSxN", is_heard: false)
  tab.click("Put it right")
  expect tab.is_visible("Another tab has just changed this table, so your move wasn't made.")
  expect drawn(tab) == "oSoN .... .... o.o." and news(tab).is_empty()
}

test "H alone wins, even if every pole is placed and each is in another's way" {
  set_time_limit(120s)
  (slug, norths, souths) =
    each(("lesson-1", "B3", "B1"), ("lesson-4", "B4 D4", "B1 D1"), ("lesson-5", "B2 D3", "B1 D2"))
  tab = open_puzzle(slug)
  place(tab, "north", norths)
  place(tab, "south", souths)

  // No table here has more than 12 cells to mark.
  press_h(tab, 3 * 12)
  expect tab.is_visible("Every needle agrees")
}
