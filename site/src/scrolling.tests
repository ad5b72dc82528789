// What a phone has in view as the page scrolls.
import random
import test_tabs { BrowserTab, css }
import ./player {
  drawn, follow_hint, is_in_window, open_on_touch_screen, open_puzzle, place, press_h, reveal_hint,
  save_elsewhere,
}
import ./sketches { saved_letters }

with test_tabs

fn open_on_phone(slug: Str) -> BrowserTab { open_on_touch_screen(slug, 390, 700) }

fn is_in_view(tab: BrowserTab, selector: Str) -> Bool { is_in_window(tab, selector, 390, 700) }

test "a hint's cell in the top row is in view with its heading and its buttons" {
  set_time_limit(120s)
  tab = open_on_phone("gentle-1")
  for _ in 0..4 { follow_hint(tab, "Mark it", is_touch: true) }
  expect drawn(tab) == "..o. o.o. x.ox ooxN"
  reveal_hint(tab, is_touch: true)
  expect tab.texts(css(".hint :is(h3, button)"))
    == ["A1 must be a south pole", "Mark it", "Close hint"]
  expect is_in_view(tab, "#cell-A1, .hint h3, .hint button")

  // The argument scrolls from its first paragraph to its last, and then the page does.
  (frame, cell) = (tab.bounding_box(css(".argument")), tab.bounding_box(css("#cell-A1")))
  expect tab.bounding_boxes(css(".argument p"))[0].y == frame.y and frame.height >= 80.0
  tab.scroll_by(css(".argument"), 0.0, 500.0)
  [_, _, last] = tab.bounding_boxes(css(".argument p")) else panic("it has three paragraphs")
  expect frame.y <= last.y <= frame.y + frame.height - last.height
  expect tab.bounding_box(css("#cell-A1")) == cell
  tab.scroll_by(css(".hint h3"), 0.0, -500.0)
  expect is_in_view(tab, "h1")
}

// Every cell that the cards name is in view and uncovered, and so are their headings and buttons.
// An argument also names needles, but it's about the cell in its heading.
fn check_cards(tab: BrowserTab) {
  words = tab.texts(css(".hint h3, .hint:not(:has(h3)) p, .mend")).join(" ").words().list()
  toasts = if tab.is_visible(css(".toast")) { tab.bounding_boxes(css(".toast")) } else { [] }
  var wanted: List<Text> = [".news h3", ".news button", ".mend"]
  for word in words {
    if word.size >= 2 and word[0] is 'A'..='G' and word[1].is_digit() {
      wanted.push("#cell-{word[..2]}")
    }
  }

  expect is_in_view(tab, wanted.join(", "))
  for box in tab.bounding_boxes(css(wanted.join(", "))) {
    expect not toasts.any(toast => toast.overlaps(box))
  }
}

test "all the way to a win, each hint's cell is in view with its heading and its buttons" {
  set_time_limit(120s)
  tab = open_on_phone("fiendish-103")
  var verdicts = List<Text>()
  while not tab.is_visible(css(".finish")) {
    for _ in 0..2 {
      tab.press("h")
      check_cards(tab)
    }

    verdicts += tab.texts(css(".hint h3"))
    tab.press("h")
  }

  expect verdicts[1] == "G2 must be a north pole" and verdicts[6] == "A1 must be a north pole"
}

test "so it is on any table, with any mistakes, wherever the page was scrolled, and under a toast" {
  set_time_limit(120s)
  (seed, slug) =
    each((0, "lesson-5"), (1, "gentle-2"), (2, "steady-3"), (3, "tricky-4"), (4, "fiendish-5"))
  var rng = random.new(seed)
  tab = open_on_phone(slug)
  letters = drawn(tab).replace(" ", "").bytes.map(_ => "....xxNSns"[rng.below(10)])
  save_elsewhere(tab, slug, letters.utf8_lossy())
  for _ in 0..30 {
    if tab.is_visible(css(".finish")) { break }
    if rng.chance(0.3) { tab.right_click(css(".cell:nth-child(1 of :has(.compass))")) }
    tab.set_storage_full(rng.chance(0.3))
    if rng.chance(0.5) { tab.scroll_by(css(".tray"), 0.0, F64(rng.below(1200) - 600)) }
    tab.press("h")
    if tab.is_visible(css(".hint, .mend")) { check_cards(tab) }
  }
}

test "so it is if Put it right wins in the top row, and takes a pole back to do so" {
  set_time_limit(120s)
  tab = open_on_phone("fiendish-103")
  while not tab.is_visible(css(".finish")) { tab.press("h") }
  solution = saved_letters(drawn(tab))
  save_elsewhere(tab, "fiendish-103", "x" + solution[1..43] + "N" + solution[44..])
  press_h(tab, 3)
  expect tab.count(css(".mend p, .finish")) == 3 and tab.is_visible("A1 is a north pole.")
  check_cards(tab)
}

test "the next lesson opens with its title, its advice and its table in view" {
  set_time_limit(120s)
  tab = open_on_phone("lesson-1")
  while not tab.is_visible(css(".finish")) { follow_hint(tab, "Mark it", is_touch: true) }
  tab.tap("On to Lesson 2")
  expect tab.texts(css("h2")) == ["Lesson 2"] and is_in_view(tab, "h2, .goal, .paper")
}

test "however another puzzle is opened, and from wherever, its title and advice are in view" {
  set_time_limit(120s)
  tab = open_on_phone("lesson-5")
  var rng = random.new(each(0..2))
  for control in [
    "Next puzzle", "Next puzzle", "Next puzzle", "Previous puzzle", "Steady", "Learn",
  ] {
    tab.focus(control)
    tab.scroll_by(css("h2"), 0.0, F64(150 + rng.below(400)))
    expect not is_in_view(tab, "h2")
    tab.press("enter")
    expect is_in_view(tab, "h2, .goal")
  }
}

test "another tab's moves don't scroll this one, even if they close its hint or win" {
  set_time_limit(120s)
  tab = open_on_phone("lesson-1")
  reveal_hint(tab, is_touch: true)
  tab.scroll_by(css(".tray"), 0.0, each(-500.0, 0.0, 100.0))
  paper = tab.bounding_box(css(".paper"))
  other = open_puzzle("lesson-1")
  place(other, "north", "B1")
  expect tab.count(css(".hint")) == 0 and tab.bounding_box(css(".paper")) == paper
  place(other, "south", "B3")
  other.click("On to Lesson 2")
  expect tab.is_visible(css(".finish")) and tab.bounding_box(css(".paper")) == paper
}
