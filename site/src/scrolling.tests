// What a phone has in view as the page scrolls.
import test_tabs { BrowserTab, css }
import ./player { drawn, is_in_window, open_on_touch_screen }

with test_tabs

fn open_on_phone(slug: Str) -> BrowserTab { open_on_touch_screen(slug, 390, 700) }

fn is_in_view(tab: BrowserTab, selector: Str) -> Bool { is_in_window(tab, selector, 390, 700) }

fn follow_hint(tab: BrowserTab) {
  for button in ["Hint", "Show me", "Mark it"] { tab.tap(button) }
}

test "a hint's cell in the top row is in view with its heading and its buttons" {
  set_time_limit(120s)
  tab = open_on_phone("gentle-1")
  for _ in 0..4 { follow_hint(tab) }
  expect drawn(tab) == "..o. o.o. x.ox ooxN"
  for button in ["Hint", "Show me"] { tab.tap(button) }
  expect tab.texts(css(".hint :is(h3, button)"))
    == ["A1 must be a south pole", "Mark it", "Close hint"]
  expect is_in_view(tab, "#cell-A1, .hint h3, .hint button")
}
