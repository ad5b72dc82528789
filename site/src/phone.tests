// What a phone has in view: the table and the pieces, toasts and warnings, a hint's cards, and the
// top of a puzzle that has just opened.
import random
import test_tabs { BrowserTab, css, wait }
import ./player {
  drawn, follow_hint, open_on_touch_screen, open_puzzle, place, press_h, reveal_hint,
  save_elsewhere, write_save_text,
}
import ./sketches { saved_letters }

with test_tabs

fn open_on_phone(slug: Str) -> BrowserTab { open_on_touch_screen(slug, 390, 700) }

fn is_in_window(tab: BrowserTab, selector: Str, width: Int, height: Int) -> Bool {
  tab.bounding_boxes(css(selector)).all(box => {
    0.0 <= box.x <= F64(width) - box.width and 0.0 <= box.y <= F64(height) - box.height
  })
}

fn is_in_view(tab: BrowserTab, selector: Str) -> Bool { is_in_window(tab, selector, 390, 700) }

// Whether the table, both totals, the pieces, Pencil and Rule out are all in the window, and clear
// of each other.
fn is_all_in_view(tab: BrowserTab, width: Int, height: Int) -> Bool {
  parts = ".paper, .totals p, .tray, .pencil, .rule-out"
  boxes = tab.bounding_boxes(css(parts))
  boxes.size == 6
    and is_in_window(tab, parts, width, height)
    and boxes.all(box => boxes.count(other => other.overlaps(box)) == 1)
}

test "on a phone, a compass's totals are in view with the table and the pieces" {
  set_time_limit(120s)
  tab = open_puzzle("fiendish-103")
  tab.resize(390, 700)
  place(tab, "south", "G6")
  place(tab, "north", "E1")
  paper = tab.bounding_box(css(".paper"))
  tab.click(css("#cell-G1"))
  expect is_all_in_view(tab, 390, 700) and tab.bounding_box(css(".paper")) == paper
  expect tab.texts(css(".totals p")) == ["Row 1: 5 right", "Column G: 2 down"]
  expect tab.attribute(css(".total-across [role='img']"), "aria-label") == "agrees"
  expect tab.attribute(css(".total-down [role='img']"), "aria-label") == "doesn't agree"
  place(tab, "south", "G6")
  expect tab.texts(css(".totals p")) == ["Row 1: 5 right", "Column G: 0"]
}

test "on a phone, the totals under the table match the inspector's, before and after a Clear" {
  set_time_limit(120s)
  tab = open_puzzle("lesson-4")
  tab.resize(390, 700)
  place(tab, "north", "B1 D1")
  place(tab, "south", "B4")
  tab.click(css("#cell-C4"))
  expect tab.texts(css(".totals p")) == ["Row 4: 3 left", "Column C: 0"]
  expect tab.texts(css(".sum .total b")) == ["3 left", "0 ✓"]
  tab.click("Clear")
  expect tab.attribute(css(".inspected"), "id") == "cell-C4"
  expect tab.texts(css(".totals p")) == ["Row 4: 0", "Column C: 0"]
  expect tab.texts(css(".sum .total b")) == ["0 ✓", "0 ✓"]
}

// Selects a compass and lets it go, and checks what's in view meanwhile.
fn check_fit(tab: BrowserTab, width: Int, height: Int) {
  compass = css(".cell:nth-child(1 of :has(.compass))")
  before = tab.bounding_boxes(css(".paper, .tray"))
  tab.tap(compass)
  expect is_all_in_view(tab, width, height) and not tab.overflows_horizontally(css("html, .totals"))
  expect tab.bounding_boxes(css(".paper, .tray")) == before
  tab.tap(compass)
  expect tab.count(css(".inspected")) == 0 and tab.bounding_boxes(css(".paper, .tray")) == before
}

test "in every lesson and at every level, the totals fit on a phone, and nothing shifts" {
  set_time_limit(120s)
  (width, height) = each((390, 700), (360, 700), (412, 780))
  tab = open_on_touch_screen("lesson-1", width, height)
  check_fit(tab, width, height)
  for button in List.filled(6, Text("Next puzzle")) + ["Steady", "Tricky", "Fiendish"] {
    tab.tap(button)
    check_fit(tab, width, height)
  }
}

test "the totals fit under the notice of a save that couldn't be read" {
  set_time_limit(120s)
  tab = open_on_touch_screen(each("lesson-2", "lesson-5", "fiendish-103"), 390, 700)
  write_save_text(tab, "garbage")
  tab.reload()
  expect tab.is_visible(css(".unreadable"))
  check_fit(tab, 390, 700)
}

test "on a page that's scrolled down, the table stays put as the longest list of forces goes" {
  set_time_limit(120s)
  (width, height) = each((320, 568), (390, 700), (390, 844), (768, 1024))
  tab = open_on_touch_screen("fiendish-103", width, height)
  place(tab, "north", "A5 C5 E5 G5 F2")
  place(tab, "south", "B5 D5 F1 F3 F7")
  tab.tap(css("#cell-F5"))
  expect tab.count(css(".sum li:not(.total)")) == 10

  tab.scroll_by(css(".tray"), 0.0, tab.bounding_box(css("#cell-F5")).y - 10.0)
  paper = tab.bounding_box(css(".paper"))
  expect paper.y < 100.0
  for cell in "F5 G7 F5 G7 G7".words() {
    tab.tap(css("#cell-{cell}"))
    expect tab.bounding_box(css(".paper")) == paper
  }
}

// The notes are large enough to read, and none touches a strength.
fn check_notes(tab: BrowserTab) {
  strengths = tab.bounding_boxes(css(".strength"))
  for note in tab.bounding_boxes(css(".cell > .note")) {
    expect note.height >= 24.0 and not strengths.any(strength => strength.overlaps(note))
  }
}

test "on a phone, notes can be read beside the strengths, and Pencil and Rule out shift nothing" {
  set_time_limit(120s)
  width = each(390, 360)
  tab = open_on_touch_screen("fiendish-103", width, 700)
  fixtures = css(".paper, .totals, .tool, .pencil, .rule-out")
  before = tab.bounding_boxes(fixtures)
  tab.tap(css("#cell-G1"))
  expect is_all_in_view(tab, width, 700)
  tab.tap("Rule out")
  expect drawn(tab) == ".ooo.so o...o.. ....o.. ..oo... .....o. .oo..o. ......o"
  expect tab.texts(css("#cell-F1 .strength")) == ["6"]
  check_notes(tab)

  tab.tap(css("#cell-F6"))
  tab.tap("Rule out")
  expect drawn(tab) == ".ooo.so o...on. ....os. ..oo.n. .....o. .oo..o. ......o"
  check_notes(tab)
  for button in ["Rule out", "Pencil"] {
    tab.tap(button)
    wait(500ms)
    expect tab.bounding_boxes(fixtures) == before
    expect not before.any(box => box.overlaps(tab.bounding_box(css(".toast"))))
    expect not tab.overflows_horizontally(css("html, .tool, .pencil, .rule-out"))
  }

  expect tab.is_checked("Pencil")
}

test "on any other screen too, Pencil's longer names fit, and shift nothing" {
  set_time_limit(120s)
  tab = open_puzzle("fiendish-103")
  fixtures = css(".paper, .tool, .pencil, .rule-out, .actions")
  for (width, height) in [(320, 568), (768, 1024), (1366, 650)] {
    tab.resize(width, height)
    before = tab.bounding_boxes(fixtures)
    tab.press("p")
    expect tab.is_checked("Pencil") and tab.bounding_boxes(fixtures) == before
    expect not tab.overflows_horizontally(css(".tool, .pencil, .rule-out"))
    tab.press("p")
  }
}

test "on a phone, the reason for a refusal doesn't cover the other pole" {
  set_time_limit(120s)
  tab = open_on_touch_screen("fiendish-999", 360, 700)
  place(tab, "north", "A1 B1")
  wait(1s)
  expect not tab.bounding_box(css(".toast")).overlaps(tab.bounding_box(css(".tool-south")))
}

test "on any screen, however many marks are refused, the latest reason shows and covers no play" {
  set_time_limit(120s)
  (width, height) = each((320, 568), (360, 700), (390, 844), (768, 1024), (1024, 768), (1366, 650))
  tab = open_on_touch_screen("gentle-999", width, height)
  for cell in ["B1", "D1"] { tab.tap(css("#cell-{cell}")) }

  for cell in "B2 C2 B2 C2".words() {
    tab.tap(css("#cell-{cell}"))
    wait(500ms)
    expect tab.has_text(css(".toast"), if cell == "B2" { "share a side" } else { "every north" })
    controls = tab.bounding_boxes(css(".cells, .tray, .actions"))
    for toast in tab.bounding_boxes(css(".toast")) {
      expect 0.0 <= toast.y <= F64(height) - toast.height
      expect not controls.any(control => control.overlaps(toast))
    }
  }
}

const warning = "Your moves aren't being saved, and will be lost if you leave this page."

// Whether the warning, the table and the pieces are all in the window, with nothing over them or
// over any button.
fn is_warning_in_view(tab: BrowserTab, width: Int, height: Int) -> Bool {
  notices = tab.bounding_boxes(css("[role='alert'], .unsaved, .toast"))
  controls = tab.bounding_boxes(css("button:not([role='alert'] *), .pencil"))
  tab.is_visible(warning)
    and is_in_window(tab, ".unsaved, .cell, .tool", width, height)
    and not notices.any(notice => controls.any(control => control.overlaps(notice)))
}

test "on a phone, a warning is in view for as long as saves fail, and covers nothing" {
  set_time_limit(120s)
  tab = open_on_touch_screen("fiendish-103", 390, 700)
  tab.set_storage_full(true)
  for cell in ["A7", "B7"] {
    place(tab, "blank", cell)
    expect is_warning_in_view(tab, 390, 700)
  }

  tab.set_storage_full(false)
  place(tab, "blank", "C7")
  expect not tab.is_visible(warning)
  tab.reload()
  expect drawn(tab).ends_with(" xxx...o")
}

test "the warning of failed saves is in view on every table, even beside an unreadable save's notice" {
  set_time_limit(120s)
  (width, height, save) =
    each((390, 700, "garbage"), (390, 700, `{}`), (360, 700, `{}`), (1366, 650, `{}`))
  tab = open_on_touch_screen("lesson-1", width, height)
  write_save_text(tab, save)
  tab.set_storage_full(true)
  tab.reload()
  expect is_warning_in_view(tab, width, height)
  for button in List.filled(6, Text("Next puzzle")) + ["Steady", "Tricky", "Fiendish"] {
    tab.tap(button)
    expect is_warning_in_view(tab, width, height)
  }
}

test "the largest table fits on a phone, and a hint comes into view" {
  set_time_limit(120s)
  tab = open_puzzle("fiendish-1")
  tab.resize(360, 700)
  expect not tab.overflows_horizontally(css("html"))
  pieces = tab.bounding_box(css(".tray"))
  expect pieces.y + pieces.height < 700.0
  reveal_hint(tab)
  card = tab.bounding_box(css(".hint"))
  expect card.y + card.height <= 700.0
}

test "on a phone, a mistake and its card's three buttons come into view, with nothing cut off" {
  set_time_limit(120s)
  (width, height) = each((390, 700), (360, 700), (320, 568))
  tab = open_on_touch_screen("fiendish-103", width, height)
  place(tab, "blank", "A7")
  reveal_hint(tab, is_touch: true)
  expect tab.texts(css(".hint button")) == ["Put it right", "Remove it", "Close hint"]
  expect is_in_window(tab, "#cell-A7, .hint, .hint button", width, height)
  expect not tab.overflows_horizontally(css("html, .hint, .hint .row, .hint button"))
  tab.tap("Put it right")
  expect tab.is_visible("A7, south pole") and tab.texts(css(".tool-south small")) == ["4 to place"]
  expect tab.is_visible("A7 is a south pole.")
    and is_in_window(tab, "#cell-A7, .mend", width, height)
}

test "on a phone, if Put it right wins, the way on to the next puzzle is in view too" {
  set_time_limit(120s)
  tab = open_on_touch_screen("lesson-1", 390, 700)
  place(tab, "north", "B1")
  place(tab, "blank", "B3")
  follow_hint(tab, "Put it right", is_touch: true)
  expect tab.count(css(".mend, .finish")) == 2
  expect is_in_window(tab, ".cells, .mend, .finish", 390, 700)
}

test "a hint's cell in the top row is in view with its heading and its buttons" {
  set_time_limit(120s)
  tab = open_on_phone("gentle-1")
  for _ in 0..4 { follow_hint(tab, "Mark it", is_touch: true) }
  expect drawn(tab) == "..o. o.o. x.ox ooxN"
  reveal_hint(tab, is_touch: true)
  expect tab.texts(css(".hint :is(h3, button)"))
    == ["A1 must be a south pole", "Mark it", "Close hint"]
  expect is_in_view(tab, "#cell-A1, .hint h3, .hint button")

  // The argument scrolls from its first paragraph to its last, and then the page does.
  (frame, cell) = (tab.bounding_box(css(".argument")), tab.bounding_box(css("#cell-A1")))
  expect tab.bounding_boxes(css(".argument p"))[0].y == frame.y and frame.height >= 80.0
  tab.scroll_by(css(".argument"), 0.0, 500.0)
  [_, _, last] = tab.bounding_boxes(css(".argument p")) else panic("it has three paragraphs")
  expect frame.y <= last.y <= frame.y + frame.height - last.height
  expect tab.bounding_box(css("#cell-A1")) == cell
  tab.scroll_by(css(".hint h3"), 0.0, -500.0)
  expect is_in_view(tab, "h1")
}

// Every cell that the cards name is in view and uncovered, and so are their headings and buttons.
// An argument also names needles, but it's about the cell in its heading.
fn check_cards(tab: BrowserTab) {
  words = tab.texts(css(".hint h3, .hint:not(:has(h3)) p, .mend")).join(" ").words().list()
  toasts = if tab.is_visible(css(".toast")) { tab.bounding_boxes(css(".toast")) } else { [] }
  var wanted: List<Text> = [".news h3", ".news button", ".mend"]
  for word in words {
    if word.size >= 2 and word[0] is 'A'..='G' and word[1].is_digit() {
      wanted.push("#cell-{word[..2]}")
    }
  }

  expect is_in_view(tab, wanted.join(", "))
  for box in tab.bounding_boxes(css(wanted.join(", "))) {
    expect not toasts.any(toast => toast.overlaps(box))
  }
}

test "all the way to a win, each hint's cell is in view with its heading and its buttons" {
  set_time_limit(120s)
  tab = open_on_phone("fiendish-103")
  var verdicts = List<Text>()
  while not tab.is_visible(css(".finish")) {
    for _ in 0..2 {
      tab.press("h")
      check_cards(tab)
    }

    verdicts += tab.texts(css(".hint h3"))
    tab.press("h")
  }

  expect verdicts[1] == "G2 must be a north pole" and verdicts[6] == "A1 must be a north pole"
}

test "a card and its cells are in view on any table, whatever the mistakes, scrolling or toasts" {
  set_time_limit(120s)
  (seed, slug) =
    each((0, "lesson-5"), (1, "gentle-2"), (2, "steady-3"), (3, "tricky-4"), (4, "fiendish-5"))
  var rng = random.new(seed)
  tab = open_on_phone(slug)
  letters = drawn(tab).replace(" ", "").bytes.map(_ => "....xxNSns"[rng.below(10)])
  save_elsewhere(tab, slug, letters.utf8_lossy())
  for _ in 0..30 {
    if tab.is_visible(css(".finish")) { break }
    if rng.chance(0.3) { tab.right_click(css(".cell:nth-child(1 of :has(.compass))")) }
    tab.set_storage_full(rng.chance(0.3))
    if rng.chance(0.5) { tab.scroll_by(css(".tray"), 0.0, F64(rng.below(1200) - 600)) }
    tab.press("h")
    if tab.is_visible(css(".hint, .mend")) { check_cards(tab) }
  }
}

test "the cards and their cells are in view if Put it right wins in the top row, taking a pole back" {
  set_time_limit(120s)
  tab = open_on_phone("fiendish-103")
  while not tab.is_visible(css(".finish")) { tab.press("h") }
  solution = saved_letters(drawn(tab))
  save_elsewhere(tab, "fiendish-103", "x" + solution[1..43] + "N" + solution[44..])
  press_h(tab, 3)
  expect tab.count(css(".mend p, .finish")) == 3 and tab.is_visible("A1 is a north pole.")
  check_cards(tab)
}

test "the next lesson opens with its title, its advice and its table in view" {
  set_time_limit(120s)
  tab = open_on_phone("lesson-1")
  while not tab.is_visible(css(".finish")) { follow_hint(tab, "Mark it", is_touch: true) }
  tab.tap("On to Lesson 2")
  expect tab.texts(css("h2")) == ["Lesson 2"] and is_in_view(tab, "h2, .goal, .paper")
}

test "however another puzzle is opened, and from wherever, its title and advice are in view" {
  set_time_limit(120s)
  tab = open_on_phone("lesson-5")
  var rng = random.new(each(0..2))
  for control in [
    "Next puzzle", "Next puzzle", "Next puzzle", "Previous puzzle", "Steady", "Learn",
  ] {
    tab.focus(control)
    tab.scroll_by(css("h2"), 0.0, F64(150 + rng.below(400)))
    expect not is_in_view(tab, "h2")
    tab.press("enter")
    expect is_in_view(tab, "h2, .goal")
  }
}

test "another tab's moves don't scroll this one, even if they close its hint or win" {
  set_time_limit(120s)
  tab = open_on_phone("lesson-1")
  reveal_hint(tab, is_touch: true)
  tab.scroll_by(css(".tray"), 0.0, each(-500.0, 0.0, 100.0))
  paper = tab.bounding_box(css(".paper"))
  other = open_puzzle("lesson-1")
  place(other, "north", "B1")
  expect tab.count(css(".hint")) == 0 and tab.bounding_box(css(".paper")) == paper
  place(other, "south", "B3")
  other.click("On to Lesson 2")
  expect tab.is_visible(css(".finish")) and tab.bounding_box(css(".paper")) == paper
}
