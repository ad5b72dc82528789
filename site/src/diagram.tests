import random
import test_tabs { BrowserTab, css }
import ./catalog { PuzzleId }
import ./player { open_puzzle, place, save_elsewhere }

with test_tabs

fn measure(tab: BrowserTab, shape: Str, name: Str) -> F64 {
  tab.attribute(css(".diagram .{shape}"), name)?.to_float() else panic("it's a number")
}

// How far the dot's center is inside the green. It's negative if that's outside.
fn depth_in_green(tab: BrowserTab) -> F64 {
  min(depth_along(tab, "x", "width"), depth_along(tab, "y", "height"))
}

fn depth_along(tab: BrowserTab, coordinate: Str, extent: Str) -> F64 {
  from_edge = measure(tab, "resultant", "c{coordinate}") - measure(tab, "target", coordinate)
  min(from_edge, measure(tab, "target", extent) - from_edge)
}

test "beside a large total, one that's out by 1 still misses the green" {
  tab = open_puzzle("fiendish-794")
  place(tab, "north", "A1 C1 E1 F3")
  place(tab, "south", "G1 F4")
  tab.click(css("#cell-F1"))
  expect tab.texts(css(".sum h4, .total")) == [
    "Row 1 must turn it right",
    "Your total 18 right ✓",
    "Column F must come to 0",
    "Your total 1 up",
  ]
  expect depth_in_green(tab) < 0.0
}

test "however crowded a needle's lines are, the dot is clearly in the green just when it agrees" {
  set_time_limit(120s)
  slug = each("lesson-2", "gentle-1", "steady-1", "tricky-1", "fiendish-32")
  clues = (PuzzleId.parse(slug) else panic("it's a puzzle")).puzzle().clues
  (tab, cells) = (open_puzzle(slug), clues.needles.cells())
  var rng = random.new(1), verdicts = Set<Bool>()
  for needle in cells.filter(cell => clues.has_compass(cell)) {
    tab.click(css("#cell-{needle.name()}"))
    for _ in 0..10 {
      var marks = ""
      for cell in cells {
        is_in_line = cell.row == needle.row or cell.column == needle.column
        marks.add(if is_in_line { ["N", "S", "N", "S", "."][rng.below(5)] } else { "." })
      }

      save_elsewhere(tab, slug, marks)
      agrees = tab.count(css(".inspected .agrees")) == 1
      expect depth_in_green(tab) * (if agrees { 1.0 } else { -1.0 }) >= 3.0
      verdicts.add(agrees)
    }
  }

  expect verdicts.size == 2
}
