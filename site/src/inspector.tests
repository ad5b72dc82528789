import test_tabs { css }
import ./catalog { PuzzleId }
import ./lessons { course }
import ./player { open_puzzle, place }

with test_tabs

test "selecting a compass shows each cell's strength, until it's selected again" {
  tab = open_puzzle("lesson-4")
  tab.click(css("#cell-C1"))
  expect tab.texts(css(".strength")) == ["2", "3", "3", "3", "2", "1"]
  expect tab.texts(css("#cell-C4 .strength")) == ["1"]
  expect tab.texts(css(".inspector h3")) == ["The needle at C1 is balanced"]
  tab.click(css("#cell-C1"))
  expect tab.count(css(".strength")) == 0 and tab.count(css(".inspector")) == 0
}

test "the inspector adds up the marked poles, and not the hidden ones" {
  tab = open_puzzle("lesson-3")
  tab.click(css("#cell-A1"))
  expect tab.texts(css(".sum h4")) == ["Row 1 must turn it right", "Column A must come to 0"]
  expect tab.texts(css(".sum li")) == ["Your total 0", "Your total 0 ✓"]
  place(tab, "south", "C1")
  place(tab, "north", "D1")
  expect tab.texts(css(".sum-across li"))
    == ["South at C1 2 right", "North at D1 1 left", "Your total 1 right ✓"]
  expect tab.texts(css(".strength")) == ["3", "2→", "1←", "3", "2", "1"]
}

test "the diagram draws each force, their total, and where that has to land" {
  tab = open_puzzle("lesson-3")
  tab.click(css("#cell-A1"))
  place(tab, "south", "B1")
  place(tab, "north", "A3")
  expect tab.texts(css(".sum-down li")) == ["North at A3 2 up", "Your total 2 up"]

  // One unit of force is 15 wide on a table of this size.
  expect tab.count(css(".resultant[cx='45'][cy='-30']")) == 1
  expect tab.count(css(".arrow.south[transform='rotate(0)'][d^='M45']")) == 1
  expect tab.count(css(".arrow.north[transform='rotate(270)'][d^='M30']")) == 1
  expect tab.count(css(".target[x='3'][y='-5'][height='10']")) == 1
}

test "the green is on the side that the needle points to" {
  tab = open_puzzle("lesson-3")
  tab.click(css("#cell-B2"))
  expect tab.texts(css(".sum h4")) == ["Row 2 must come to 0", "Column B must turn it up"]
  expect tab.count(css(".target[x='-5'][width='10'][y='-73'][height='70']")) == 1
}

test "as lesson 3 promises, its needle's forces add up as the poles are placed" {
  tab = open_puzzle("lesson-3")
  tab.click(css("#cell-A1"))
  place(tab, "south", "B1")
  place(tab, "north", "D1")
  expect tab.texts(css(".sum-across li"))
    == ["South at B1 3 right", "North at D1 1 left", "Your total 2 right ✓"]
}

test "in any lesson, a selected needle lists each pole that reaches it, up to the last" {
  set_time_limit(120s)
  id = PuzzleId { level: :lesson, number: each(1..=course.size) }
  (clues, solution) = (id.puzzle().clues, id.puzzle().solution)
  tab = open_puzzle(id.slug())
  for needle in solution.cells().filter(cell => clues.has_compass(cell)) {
    tab.click(css("#cell-{needle.name()}"))
    var reaching = 0
    for cell in solution.cells().filter(cell => solution.at(cell) != :blank) {
      place(tab, solution.at(cell).name, cell.name())
      reaching += Int(cell.row == needle.row or cell.column == needle.column)
      expect tab.count(css(".sum li:not(.total)")) == reaching
    }

    expect tab.count(css(".total.met")) == 2
    tab.click("Clear")
  }
}

test "finishing a numbered puzzle closes the inspector" {
  tab = open_puzzle("gentle-999")
  tab.click(css("#cell-A1"))
  place(tab, "north", "B2 A4")
  expect tab.count(css(".inspector")) == 1
  place(tab, "south", "B3 D4")
  expect tab.count(css(".filings")) == 1 and tab.count(css(".inspector, .strength")) == 0
}
