import random
import test_tabs { BrowserTab, css }
import ./player { drawn, open_puzzle, pencil, pick_up, place }

with test_tabs

fn drag_over(tab: BrowserTab, cells: Str) {
  for index, name in cells.words().list() {
    tab.hover(css("#cell-{name}"))
    if index == 0 { tab.pointer_down() }
  }
}

test "a drag marks the open cells that it crosses as one move, wherever it's let go" {
  tab = open_puzzle("lesson-4")
  place(tab, "north", "B2")
  pick_up(tab, "blank")
  drag_over(tab, "A2 B2 C2 C1 D1")
  tab.hover(css(each("h1", "#cell-A2")))
  tab.pointer_up()
  tab.hover(css("#cell-B3"))
  expect drawn(tab) == "o.ox xNx. .... o.o."
  tab.click("Undo")
  expect drawn(tab) == "o.o. .N.. .... o.o."
  tab.click(css("#cell-D3"))
  expect drawn(tab) == "o.o. .N.. ...x o.o."
}

test "Escape abandons a drag" {
  tab = open_puzzle("lesson-4")
  pick_up(tab, "blank")
  drag_over(tab, "A2 B2")
  expect drawn(tab) == "o.o. xx.. .... o.o."
  tab.press("escape")
  tab.pointer_up()
  expect drawn(tab) == "o.o. .... .... o.o." and tab.is_disabled("Undo")
}

test "a drag with a pole in hand marks nothing, but a right click marks a blank" {
  tab = open_puzzle("lesson-4")
  drag_over(tab, "A2 B2")
  tab.pointer_up()
  tab.right_click(css("#cell-C3"))
  expect drawn(tab) == "o.o. .... ..x. o.o."
}

test "a quick drag marks the cells that it jumps over in a row or a column, as one move" {
  tab = open_puzzle("lesson-4")
  place(tab, "north", "B2")
  pick_up(tab, "blank")
  drag_over(tab, "A2 D2 D4 B3")
  tab.pointer_up()
  expect drawn(tab) == "o.o. xNxx .x.x o.ox"
  tab.click("Undo")
  expect drawn(tab) == "o.o. .N.. .... o.o."
}

test "whatever path a drag takes, it marks just its stops and the straight runs between them" {
  set_time_limit(120s)
  var rng = random.new(each(0..16))
  stops = List.filled_by(6, _ => (rng.below(4), rng.below(4)))
  var expected = "o.o. .N.. .... o.o.".bytes.list()
  for index, to in stops {
    from = stops[max(index - 1, 0)]
    for row in min(from.0, to.0)..=max(from.0, to.0) {
      for column in min(from.1, to.1)..=max(from.1, to.1) {
        is_crossed = from.0 == to.0 or from.1 == to.1 or (row, column) == to
        if is_crossed and expected[row * 5 + column] == '.' { expected[row * 5 + column] = 'x' }
      }
    }
  }

  tab = open_puzzle("lesson-4")
  place(tab, "north", "B2")
  pick_up(tab, "blank")
  drag_over(tab, stops.map(((row, column)) => "{Char("ABCD"[column])}{row + 1}").join(" "))
  tab.pointer_up()
  expect drawn(tab) == expected.utf8_lossy()
}

test "a jump starts from where the mouse is, even if it had been there before" {
  tab = open_puzzle("lesson-4")
  pick_up(tab, "blank")
  drag_over(tab, "A2 A3 A2 D2")
  expect drawn(tab) == "o.o. xxxx x... o.o."
}

test "a drag that goes around the outside of the table crosses nothing on the way" {
  tab = open_puzzle("lesson-4")
  pick_up(tab, "blank")
  drag_over(tab, "A2")
  tab.hover(css("h1"))
  tab.hover(css("#cell-D2"))
  tab.pointer_up()
  expect drawn(tab) == "o.o. x..x .... o.o."
}

test "a drag adds its note to each cell that has no mark, as one move, and Blank's replaces notes" {
  (tool, expected) = each(
    ("north", "o.o. nNxx ...n o.on"),
    ("south", "o.o. sNsx ...x o.os"),
    ("blank", "o.o. xNxx ...x o.ox"),
  )
  tab = open_puzzle("lesson-4")
  place(tab, "north", "B2")
  pencil(tab, "south", "C2")
  place(tab, "blank", "D2")
  pencil(tab, "north", "D3")
  tab.click("Pencil")
  pick_up(tab, tool)
  drag_over(tab, "A2 D2 D4")
  expect drawn(tab) == expected
  tab.pointer_up()
  expect drawn(tab) == expected
  tab.click("Undo")
  expect drawn(tab) == "o.o. .Nsx ...n o.o."
}

test "a drag that comes back to the note where it began doesn't take that back" {
  tab = open_puzzle("lesson-4")
  tab.click("Pencil")
  place(tab, "north", "A2")
  drag_over(tab, "A2 B2 A2")
  tab.pointer_up()
  expect drawn(tab) == "o.o. nn.. .... o.o."
}

test "switching Pencil off abandons a drag, and doesn't turn it into blanks" {
  tab = open_puzzle("lesson-4")
  tab.click("Pencil")
  drag_over(tab, "A2 B2")
  tab.press("p")
  tab.pointer_up()
  expect drawn(tab) == "o.o. .... .... o.o." and tab.is_disabled("Undo")
}

test "a finished table takes no notes from a drag" {
  tab = open_puzzle("lesson-1")
  place(tab, "north", "B1")
  place(tab, "south", "B3")
  tab.click("Pencil")
  drag_over(tab, "A2 C2")
  expect drawn(tab) == "oNo ... oSo"
  tab.pointer_up()
  tab.click("Undo")
  expect drawn(tab) == "oNo ... o.o"
}
