import test_tabs { BrowserTab, css, wait }
import ./player {
  drawn, follow_hint, is_in_window, open_on_touch_screen, open_puzzle, place, reveal_hint,
  write_save_text,
}

with test_tabs

// Whether the table, both totals, the pieces, Pencil and Rule out are all in the window, and clear
// of each other.
fn is_all_in_view(tab: BrowserTab, width: Int, height: Int) -> Bool {
  parts = ".paper, .totals p, .tray, .pencil, .rule-out"
  boxes = tab.bounding_boxes(css(parts))
  boxes.size == 6
    and is_in_window(tab, parts, width, height)
    and boxes.all(box => boxes.count(other => other.overlaps(box)) == 1)
}

test "on a phone, a compass's totals are in view with the table and the pieces" {
  set_time_limit(120s)
  tab = open_puzzle("fiendish-103")
  tab.resize(390, 700)
  place(tab, "south", "G6")
  place(tab, "north", "E1")
  paper = tab.bounding_box(css(".paper"))
  tab.click(css("#cell-G1"))
  expect is_all_in_view(tab, 390, 700) and tab.bounding_box(css(".paper")) == paper
  expect tab.texts(css(".totals p")) == ["Row 1: 5 right", "Column G: 2 down"]
  expect tab.attribute(css(".total-across [role='img']"), "aria-label") == "agrees"
  expect tab.attribute(css(".total-down [role='img']"), "aria-label") == "doesn't agree"
  place(tab, "south", "G6")
  expect tab.texts(css(".totals p")) == ["Row 1: 5 right", "Column G: 0"]
}

// Selects a compass and lets it go, and checks what's in view meanwhile.
fn check_fit(tab: BrowserTab, width: Int, height: Int) {
  compass = css(".cell:nth-child(1 of :has(.compass))")
  before = tab.bounding_boxes(css(".paper, .tray"))
  tab.tap(compass)
  expect is_all_in_view(tab, width, height) and not tab.overflows_horizontally(css("html, .totals"))
  expect tab.bounding_boxes(css(".paper, .tray")) == before
  tab.tap(compass)
  expect tab.count(css(".inspected")) == 0 and tab.bounding_boxes(css(".paper, .tray")) == before
}

test "in every lesson and at every level, the totals fit on a phone, and nothing shifts" {
  set_time_limit(120s)
  (width, height) = each((390, 700), (360, 700), (412, 780))
  tab = open_on_touch_screen("lesson-1", width, height)
  check_fit(tab, width, height)
  for button in List.filled(6, Text("Next puzzle")) + ["Steady", "Tricky", "Fiendish"] {
    tab.tap(button)
    check_fit(tab, width, height)
  }
}

test "the totals fit under the notice of a save that couldn't be read" {
  set_time_limit(120s)
  tab = open_on_touch_screen(each("lesson-2", "lesson-5", "fiendish-103"), 390, 700)
  write_save_text(tab, "garbage")
  tab.reload()
  expect tab.is_visible(css(".unreadable"))
  check_fit(tab, 390, 700)
}

test "on a page that's scrolled down, the table stays put as the longest list of forces goes" {
  set_time_limit(120s)
  (width, height) = each((320, 568), (390, 700), (390, 844), (768, 1024))
  tab = open_on_touch_screen("fiendish-103", width, height)
  place(tab, "north", "A5 C5 E5 G5 F2")
  place(tab, "south", "B5 D5 F1 F3 F7")
  tab.tap(css("#cell-F5"))
  expect tab.count(css(".sum li:not(.total)")) == 10

  tab.scroll_by(css(".tray"), 0.0, tab.bounding_box(css("#cell-F5")).y - 10.0)
  paper = tab.bounding_box(css(".paper"))
  expect paper.y < 100.0
  for cell in "F5 G7 F5 G7 G7".words() {
    tab.tap(css("#cell-{cell}"))
    expect tab.bounding_box(css(".paper")) == paper
  }
}

// The notes are large enough to read, and none touches a strength.
fn check_notes(tab: BrowserTab) {
  strengths = tab.bounding_boxes(css(".strength"))
  for note in tab.bounding_boxes(css(".cell > .pencilled")) {
    expect note.height >= 24.0 and not strengths.any(strength => strength.overlaps(note))
  }
}

test "on a phone, notes can be read beside the strengths, and Pencil and Rule out shift nothing" {
  set_time_limit(120s)
  width = each(390, 360)
  tab = open_on_touch_screen("fiendish-103", width, 700)
  fixtures = css(".paper, .totals, .tool, .pencil, .rule-out")
  before = tab.bounding_boxes(fixtures)
  tab.tap(css("#cell-G1"))
  expect is_all_in_view(tab, width, 700)
  tab.tap("Rule out")
  expect drawn(tab) == ".ooo.so o...o.. ....o.. ..oo... .....o. .oo..o. ......o"
  expect tab.texts(css("#cell-F1 .strength")) == ["6"]
  check_notes(tab)

  tab.tap(css("#cell-F6"))
  tab.tap("Rule out")
  expect drawn(tab) == ".ooo.so o...on. ....os. ..oo.n. .....o. .oo..o. ......o"
  check_notes(tab)
  for button in ["Rule out", "Pencil"] {
    tab.tap(button)
    wait(500ms)
    expect tab.bounding_boxes(fixtures) == before
    expect not before.any(box => box.overlaps(tab.bounding_box(css(".toast"))))
    expect not tab.overflows_horizontally(css("html, .tool, .pencil, .rule-out"))
  }

  expect tab.is_checked("Pencil")
}

test "on any other screen too, Pencil's longer names fit, and shift nothing" {
  set_time_limit(120s)
  tab = open_puzzle("fiendish-103")
  fixtures = css(".paper, .tool, .pencil, .rule-out, .actions")
  for (width, height) in [(320, 568), (768, 1024), (1366, 650)] {
    tab.resize(width, height)
    before = tab.bounding_boxes(fixtures)
    tab.press("p")
    expect tab.is_checked("Pencil") and tab.bounding_boxes(fixtures) == before
    expect not tab.overflows_horizontally(css(".tool, .pencil, .rule-out"))
    tab.press("p")
  }
}

test "on a phone, a mistake and its card's three buttons come into view, with nothing cut off" {
  set_time_limit(120s)
  (width, height) = each((390, 700), (360, 700), (320, 568))
  tab = open_on_touch_screen("fiendish-103", width, height)
  place(tab, "blank", "A7")
  reveal_hint(tab, is_touch: true)
  expect tab.texts(css(".hint button")) == ["Put it right", "Remove it", "Close hint"]
  expect is_in_window(tab, "#cell-A7, .hint, .hint button", width, height)
  expect not tab.overflows_horizontally(css("html, .hint, .hint .row, .hint button"))
  tab.tap("Put it right")
  expect tab.is_visible("A7, south pole") and tab.texts(css(".tool-south small")) == ["4 to place"]
  expect tab.is_visible("A7 is a south pole.")
    and is_in_window(tab, "#cell-A7, .mend", width, height)
}

test "on a phone, if Put it right wins, the way on to the next puzzle is in view too" {
  set_time_limit(120s)
  tab = open_on_touch_screen("lesson-1", 390, 700)
  place(tab, "north", "B1")
  place(tab, "blank", "B3")
  follow_hint(tab, "Put it right", is_touch: true)
  expect tab.count(css(".mend, .finish")) == 2
  expect is_in_window(tab, ".cells, .mend, .finish", 390, 700)
}

const warning = "Your moves aren't being saved, and will be lost if you leave this page."

// Whether the warning, the table and the pieces are all in the window, with nothing over them or
// over any button.
fn is_warning_in_view(tab: BrowserTab, width: Int, height: Int) -> Bool {
  notices = tab.bounding_boxes(css("[role='alert'], .unsaved, .toast"))
  controls = tab.bounding_boxes(css("button:not([role='alert'] *), .pencil"))
  tab.is_visible(warning)
    and is_in_window(tab, ".unsaved, .cell, .tool", width, height)
    and not notices.any(notice => controls.any(control => control.overlaps(notice)))
}

test "on a phone, a warning is in view for as long as saves fail, and covers nothing" {
  set_time_limit(120s)
  tab = open_on_touch_screen("fiendish-103", 390, 700)
  tab.set_storage_full(true)
  for cell in ["A7", "B7"] {
    place(tab, "blank", cell)
    expect is_warning_in_view(tab, 390, 700)
  }

  tab.set_storage_full(false)
  place(tab, "blank", "C7")
  expect not tab.is_visible(warning)
  tab.reload()
  expect drawn(tab).ends_with(" xxx...o")
}

test "so it is in every lesson and at every level, even beside the notice of an unreadable save" {
  set_time_limit(120s)
  (width, height, save) =
    each((390, 700, "garbage"), (390, 700, `{}`), (360, 700, `{}`), (1366, 650, `{}`))
  tab = open_on_touch_screen("lesson-1", width, height)
  write_save_text(tab, save)
  tab.set_storage_full(true)
  tab.reload()
  expect is_warning_in_view(tab, width, height)
  for button in List.filled(6, Text("Next puzzle")) + ["Steady", "Tricky", "Fiendish"] {
    tab.tap(button)
    expect is_warning_in_view(tab, width, height)
  }
}

test "on a phone, the totals under the table match the inspector's, before and after a Clear" {
  set_time_limit(120s)
  tab = open_puzzle("lesson-4")
  tab.resize(390, 700)
  place(tab, "north", "B1 D1")
  place(tab, "south", "B4")
  tab.click(css("#cell-C4"))
  expect tab.texts(css(".totals p")) == ["Row 4: 3 left", "Column C: 0"]
  expect tab.texts(css(".sum .total b")) == ["3 left", "0 ✓"]
  tab.click("Clear")
  expect tab.attribute(css(".inspected"), "id") == "cell-C4"
  expect tab.texts(css(".totals p")) == ["Row 4: 0", "Column C: 0"]
  expect tab.texts(css(".sum .total b")) == ["0 ✓", "0 ✓"]
}
