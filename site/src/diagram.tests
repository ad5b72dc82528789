import test_tabs { BrowserTab, css }
import ./player { open_puzzle, place }

with test_tabs

fn measure(tab: BrowserTab, shape: Str, name: Str) -> F64 {
  tab.attribute(css(".diagram .{shape}"), name)?.to_float() else panic("it's a number")
}

// How far the dot's center is inside the green. It's negative if that's outside.
fn depth_in_green(tab: BrowserTab) -> F64 {
  min(depth_along(tab, "x", "width"), depth_along(tab, "y", "height"))
}

fn depth_along(tab: BrowserTab, coordinate: Str, extent: Str) -> F64 {
  from_edge = measure(tab, "resultant", "c{coordinate}") - measure(tab, "target", coordinate)
  min(from_edge, measure(tab, "target", extent) - from_edge)
}

test "beside a large total, one that's out by 1 still misses the green" {
  tab = open_puzzle("fiendish-794")
  place(tab, "north", "A1 C1 E1 F3")
  place(tab, "south", "G1 F4")
  tab.click(css("#cell-F1"))
  expect tab.texts(css(".sum h4, .total")) == [
    "Row 1 must turn it right",
    "Your total 18 right ✓",
    "Column F must come to 0",
    "Your total 1 up",
  ]
  expect depth_in_green(tab) < 0.0
}
