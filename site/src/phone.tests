import test_tabs { BrowserTab, css }
import ./player { open_puzzle, place }

with test_tabs

// Whether the table, both totals and the pieces are all in the window, and clear of each other.
fn is_all_in_view(tab: BrowserTab, width: Int, height: Int) -> Bool {
  boxes = tab.bounding_boxes(css(".paper, .totals p, .tray"))
  boxes.size == 4 and boxes.all(box => {
    0.0 <= box.x <= F64(width) - box.width
      and 0.0 <= box.y <= F64(height) - box.height
      and boxes.count(other => other.overlaps(box)) == 1
  })
}

test "on a phone, a compass's totals are in view with the table and the pieces" {
  set_time_limit(120s)
  tab = open_puzzle("fiendish-103")
  tab.resize(390, 700)
  place(tab, "south", "G6")
  place(tab, "north", "E1")
  paper = tab.bounding_box(css(".paper"))
  tab.click(css("#cell-G1"))
  expect is_all_in_view(tab, 390, 700) and tab.bounding_box(css(".paper")) == paper
  expect tab.texts(css(".totals p")) == ["Row 1: 5 right", "Column G: 2 down"]
  expect tab.attribute(css(".total-across [role='img']"), "aria-label") == "agrees"
  expect tab.attribute(css(".total-down [role='img']"), "aria-label") == "doesn't agree"
  place(tab, "south", "G6")
  expect tab.texts(css(".totals p")) == ["Row 1: 5 right", "Column G: 0"]
}
