import test_tabs { css, wait }
import ./catalog { PuzzleId }
import ./physics { Needle }
import ./player { drawn, label, open_puzzle, place }

with test_tabs

test "each needle is drawn the way that it points, and a balanced one is a ring" {
  tab = open_puzzle("lesson-4")
  expect tab.attribute(css("#cell-A1 .needle"), "transform") == "rotate(-90)"
  expect tab.attribute(css("#cell-A4 .needle"), "transform") == "rotate(90)"
  expect tab.count(css("#cell-C1 .needle")) == 0 and tab.count(css("#cell-C1 .balanced")) == 1
  tab.visit("/?puzzle=lesson-2")
  expect tab.attribute(css("#cell-C1 .needle"), "transform") == "rotate(135)"
  expect label(tab, "C1") == "C1, needle points down and right"
}

// How each needle is turned and described, laid out by the way that it points.
const looks = [
  [
    ("rotate(-45)", "points up and left"),
    ("rotate(0)", "points up"),
    ("rotate(45)", "points up and right"),
  ],
  [("rotate(-90)", "points left"), ("", "is balanced"), ("rotate(90)", "points right")],
  [
    ("rotate(-135)", "points down and left"),
    ("rotate(180)", "points down"),
    ("rotate(135)", "points down and right"),
  ],
]

test "all nine kinds of needle are drawn and described, and only a balanced one is a ring" {
  var seen = Set<Needle>()
  for number in 1..=6 {
    id = PuzzleId { level: :gentle, number }
    (tab, needles) = (open_puzzle(id.slug()), id.puzzle().clues.needles)
    for cell in needles.cells() {
      needle = needles.at(cell) else continue
      (turn, words) = looks[needle.down + 1][needle.across + 1]
      name = cell.name()
      expect label(tab, name)?.cut_text(", and your").0 == "{name}, needle {words}"
      expect tab.count(css("#cell-{name} .needle[transform='{turn}']")) == Int(turn != "")
      expect tab.count(css("#cell-{name} .balanced")) == Int(turn == "")
      seen.add(needle)
    }
  }

  expect seen.size == 9
}

test "a click places the chosen piece, replaces another, or takes the same one back" {
  tab = open_puzzle("lesson-4")
  place(tab, "north", "B1 A2")
  place(tab, "south", "A2 C3")
  place(tab, "blank", "D1 D2 D1")
  expect drawn(tab) == "oNo. S..x ..S. o.o."
  expect tab.texts(css(".tool small")) == ["1 to place", "0 to place", "no pole"]
  expect label(tab, "A2") == "A2, south pole" and label(tab, "D1") == "D1, open"
}

test "a pole is refused beside its like, or when there are none left" {
  tab = open_puzzle("lesson-4")
  place(tab, "north", "B1 B2")
  expect tab.is_visible("Like poles never share a side, and there's a north pole at B1.")
  expect tab.attribute(css(".refused"), "id") == "cell-B2"
  wait(1s)
  expect tab.count(css(".refused")) == 0
  place(tab, "north", "C2 A3")
  expect tab.is_visible("You've placed every north pole. Take one back first.")
  expect drawn(tab) == "oNo. ..N. .... o.o."
}

test "a compass shows where the marked poles would turn it, and whether that agrees" {
  tab = open_puzzle("lesson-2")
  expect tab.count(css(".cell .pip")) == 0
  place(tab, "north", "B1")
  expect label(tab, "A1") == "A1, needle points left, and your poles agree"
  expect tab.count(css(".cell .agrees")) == 1 and tab.count(css("#cell-A1 .agrees")) == 1
  expect tab.attribute(css("#cell-C1 .pip"), "transform") == "rotate(90)"
}
