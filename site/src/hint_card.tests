import test_tabs { css }
import ./player { drawn, follow_hint, open_puzzle, pencil, place, press_h, reveal_hint }

with test_tabs

test "a hint nudges, then names the force that nothing else could supply, then marks it" {
  tab = open_puzzle("lesson-1")
  tab.click("Hint")
  expect tab.texts(css(".hint p"))
    == ["The needle at A1 needs a force of at least 1 to the left. What could supply it?"]
  expect tab.count(css("#cell-A1.cited")) == 1 and tab.count(css(".hinted")) == 0
  tab.click("Show me")
  expect tab.texts(css(".hint h3, .hint p")) == [
    "B1 must be a north pole",
    "It gives the needle at A1 a push of 2 to the left.",
    "If it were blank, A1 would need a force of at least 1 to the left. Nothing else in row 1 could supply that.",
    "If it were a south pole, A1 would need a force of at least 3 to the left. Nothing else in row 1 could supply that.",
  ]
  expect tab.count(css("#cell-B1.hinted")) == 1
  tab.click("Mark it")
  expect drawn(tab) == "oNo ... o.o" and tab.count(css(".hint")) == 0
}

test "a hint for a blank names the exact force that would have to cancel a pole" {
  tab = open_puzzle("lesson-2")
  place(tab, "north", "B1")
  tab.click("Hint")
  expect tab.texts(css(".hint p"))
    == ["Look at the needle at A1. Where would a pole add a force that nothing could make up for?"]
  tab.click("Show me")
  expect tab.texts(css(".hint h3, .hint p")) == [
    "A2 must be blank",
    "Every north pole has been placed.",
    "If it were a south pole, A1 would need a force of exactly 2 upward. Nothing else in column A could supply that.",
  ]
}

test "a counting hint says where the poles are needed" {
  tab = open_puzzle("lesson-6")
  place(tab, "north", "A1")
  place(tab, "blank", "B1 C1 A2 A3")
  tab.click("Hint")
  expect tab.texts(css(".hint p")) == [
    "Look at the needle at A4. Where would a pole leave too few to supply the forces that are missing?",
  ]
  tab.click("Show me")
  expect tab.texts(css(".hint h3, .hint p")) == [
    "B2 must be blank",
    "Every north pole has been placed.",
    "If it were a south pole, A4 would need a force of at least 1 to the right. Nothing could be spared for that: you'd have 0 south poles to place, and need at least 1 for row 4.",
  ]
}

test "a hint finds a wrong mark, and removes only that" {
  tab = open_puzzle("lesson-4")
  place(tab, "north", "B1 C3")
  tab.click("Hint")
  expect tab.is_visible("One of your marks is wrong")
  tab.click("Show me")
  expect tab.is_visible("Your mark at C3 is wrong")
  tab.click("Remove it")
  expect drawn(tab) == "oNo. .... .... o.o."
}

test "a hint goes when it's closed or the marks change, and the next one starts as a nudge" {
  tab = open_puzzle("lesson-4")
  place(tab, "north", "B1")
  reveal_hint(tab)
  tab.click(each("Close hint", "Hint", "Undo", "Clear", "D1, open"))
  expect tab.count(css(".hint, .hinted, .cited")) == 0
  tab.click("Hint")
  expect tab.is_visible("Show me")
}

test "a hint goes when another tab makes a move, since it may no longer be true" {
  (tab, other) = (open_puzzle("lesson-4"), open_puzzle("lesson-4"))
  tab.click("Hint")
  place(other, "north", "C3")
  expect tab.count(css(".hint, .cited")) == 0
  tab.click("Hint")
  expect tab.is_visible("One of your marks is wrong")
}

test "a hint that takes two needles names them both" {
  tab = open_puzzle("tricky-2")
  place(tab, "north", "B3 B6")
  place(tab, "south", "B2")
  place(tab, "blank", "A1 D1 F1 D3 D4 E6")

  // Links and saved games rely on a numbered puzzle never changing.
  expect drawn(tab) == "xooxox .S.o.. .N.x.. oo.x.o .o.o.. .Nooxo"
  reveal_hint(tab)
  expect tab.is_visible("F5 must be a north pole")
  expect tab.is_visible(
    "If it were blank, F4 would need a force of at least 1 upward. Nothing else in column F could supply that and also satisfy the needle at F6."
  )
  expect tab.count(css(".cited")) == 2 and tab.count(css("#cell-F4.cited, #cell-F6.cited")) == 2
}

test "a south pole's force is called a pull" {
  tab = open_puzzle("lesson-1")
  place(tab, "north", "B1")
  reveal_hint(tab)
  expect tab.is_visible("It gives the needle at A3 a pull of 2 to the right.")
}

// Follows the hints before this one, and then reads its nudge and the start of its answer.
fn read_hint(slug: Str, number: Int) -> List<Text> {
  tab = open_puzzle(slug)
  for _ in 1..number { follow_hint(tab, "Mark it") }

  tab.click("Hint")
  asked = tab.texts(css(".hint p"))
  tab.click("Show me")
  asked + tab.texts(css(".hint h3, .hint b"))
}

test "of two needles, a nudge names the one that its pole puts right" {
  expect read_hint("tricky-413", 1) == [
    "The needle at C4 needs a force of at least 1 to the left. What could supply it?",
    "D4 must be a north pole",
    "It gives the needle at C4 a push of 5 to the left.",
  ]
}

test "a share's nudge names the line and the lit needles, and leaves the forces to its argument" {
  tab = open_puzzle("fiendish-103")
  tab.click("Hint")
  expect tab.texts(css(".hint p")) == [
    "Column G takes at least two more poles. Look at the needles at G1, C6, F6 and G7. Where must one of those poles be?",
  ]
  expect tab.count(css(".cited")) == 4
  for cell in "G1 C6 F6 G7".words() { expect tab.count(css("#cell-{cell}.cited")) == 1 }

  tab.click("Show me")
  expect tab.texts(css(".hint h3, .hint p")) == [
    "G6 must be a south pole",
    "It gives the needle at G1 a pull of 2 downward. That needle is waiting for another pole too.",
    "If it were blank, G1 would need a force of at least 1 upward. Nothing else in column G could supply that and also satisfy the needle at G7.",
    "If it were a north pole, C6 would need a force of at least 4 to the right. Nothing else in row 6 could supply that and also satisfy the needle at F6.",
  ]
}

test "if a pole offsets another, its argument names the force that it really gives" {
  expect read_hint("steady-77", 4) == [
    "Row 4 takes at least two more poles. Look at the needle at E4. Where must one of those poles be?",
    "C4 must be a south pole",
    "It gives the needle at E4 a pull of 3 to the left. That needle is waiting for another pole too.",
  ]
}

test "if a pole is too weak or too strong alone, its nudge says that the line takes two" {
  // C2 lacks at least 4, and B1 lacks exactly 3.
  expect read_hint("gentle-83", 2)[..2] == [
    "Row 2 takes at least two more poles. Look at the needle at C2. Where must one of those poles be?",
    "A2 must be a south pole",
  ]
  expect read_hint("steady-13", 8)[..2] == [
    "Column B takes at least two more poles. Look at the needle at B1. Where must one of those poles be?",
    "B2 must be a north pole",
  ]
}

test "a pole that would help, but not enough, isn't said to add a force to make up for" {
  // D1 lacks at least 3 upward, and a north pole at D5 would give it 1 of those.
  expect read_hint("steady-18", 6) == [
    "Look at the needle at D1. Where would a pole supply part of a force, and leave nothing to supply the rest?",
    "D5 must be blank",
  ]
}

test "hints remove wrong marks, then wrong notes in reading order, and then go on as without notes" {
  tab = open_puzzle("lesson-4")
  press_h(tab, 2)
  without_notes = tab.texts(css(".hint h3, .hint p"))
  pencil(tab, "south", "B1 B4")
  pencil(tab, "north", "D1")
  place(tab, "north", "A2")
  for (kind, cell, left) in [
    ("mark", "A2", "oson .... .... oso."),
    ("note", "D1", "oso. .... .... oso."),
    ("note", "B4", "oso. .... .... o.o."),
  ] {
    tab.click("Hint")
    expect tab.is_visible("One of your {kind}s is wrong") and tab.count(css(".hinted")) == 0
    tab.click("Show me")
    expect tab.is_visible("Your {kind} at {cell} is wrong")
    expect tab.attribute(css(".hinted"), "id") == "cell-{cell}"
    tab.click("Remove it")
    expect drawn(tab) == left
  }

  press_h(tab, 2)
  expect tab.is_visible("A2 must be blank") and tab.texts(css(".hint h3, .hint p")) == without_notes
}

test "a note closes a hint, and a hinted mark replaces a note" {
  tab = open_puzzle("lesson-1")
  tab.click("Hint")
  pencil(tab, "south", "B1")
  expect tab.count(css(".hint")) == 0
  press_h(tab, 3)
  expect drawn(tab) == "oNo ... o.o"
  place(tab, "north", "B1")
  expect drawn(tab) == "o.o ... o.o"
}
