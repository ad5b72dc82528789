import test_tabs { css, open_tab, wait }
import ./player { open_on_touch_screen, open_puzzle, place, reveal_hint }

with test_tabs

test "a puzzle says how many poles it hides" {
  expect open_puzzle("steady-1").texts(css(".goal b")) == ["Find 3 north and 3 south poles."]
}

test "the rules show how a pole weakens, and keys don't reach the table behind them" {
  tab = open_tab("/")
  tab.click("How to play")
  expect tab.texts(css(".falloff small")).join(", ")
    == "4 right, 3 right, 2 right, 1 right, 4 left, 3 left, 2 left, 1 left"
  tab.press("h")
  tab.click("Back to the table")
  expect tab.count(css("dialog, .hint")) == 0
}

test "the rules explain Pencil and Rule out, and list their keys" {
  tab = open_tab("/")
  tab.click("How to play")
  expect tab.is_visible("Pencil and Rule out") and tab.count(css("dialog .not-north")) == 1
  expect tab.has_text(css("dialog dl"), "Pencil") and tab.has_text(css("dialog dl"), "Rule out")
}

test "the rules explain Put it right" {
  tab = open_tab("/")
  tab.click("How to play")
  expect tab.has_text(css("dialog"), "Put it right replaces it with what's really there")
}

test "the largest table fits on a phone, and a hint comes into view" {
  set_time_limit(120s)
  tab = open_puzzle("fiendish-1")
  tab.resize(360, 700)
  expect not tab.overflows_horizontally(css("html"))
  pieces = tab.bounding_box(css(".tray"))
  expect pieces.y + pieces.height < 700.0
  reveal_hint(tab)
  card = tab.bounding_box(css(".hint"))
  expect card.y + card.height <= 700.0
}

test "on a phone, the reason for a refusal doesn't cover the other pole" {
  set_time_limit(120s)
  tab = open_on_touch_screen("fiendish-999", 360, 700)
  place(tab, "north", "A1 B1")
  wait(1s)
  expect not tab.bounding_box(css(".toast")).overlaps(tab.bounding_box(css(".tool-south")))
}

test "on any screen, however many marks are refused, the latest reason shows and covers no play" {
  set_time_limit(120s)
  (width, height) = each((320, 568), (360, 700), (390, 844), (768, 1024), (1024, 768), (1366, 650))
  tab = open_on_touch_screen("gentle-999", width, height)
  for cell in ["B1", "D1"] { tab.tap(css("#cell-{cell}")) }

  for cell in "B2 C2 B2 C2".words() {
    tab.tap(css("#cell-{cell}"))
    wait(500ms)
    expect tab.has_text(css(".toast"), if cell == "B2" { "share a side" } else { "every north" })
    controls = tab.bounding_boxes(css(".cells, .tray, .actions"))
    for toast in tab.bounding_boxes(css(".toast")) {
      expect 0.0 <= toast.y <= F64(height) - toast.height
      expect not controls.any(control => control.overlaps(toast))
    }
  }
}

test "nothing that's done at random breaks the page" {
  set_time_limit(120s)
  open_puzzle(each("lesson-1", "steady-3")).run_random_steps(50)
}
