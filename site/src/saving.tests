import test_tabs { BrowserTab, css }
import ./player { drawn, open_puzzle, place }

with test_tabs

fn is_warning(tab: BrowserTab) -> Bool { tab.is_visible(css(".unsaved")) }

test "once there's room, a move saves all that was waiting, and keeps what another tab saved" {
  first = open_puzzle("lesson-1")
  first.set_storage_full(true)
  place(first, "north", "B1")
  place(first, "south", "B3")
  for _ in 0..3 { first.click("Next puzzle") }
  place(first, "north", "B1")
  expect is_warning(first) and first.is_visible("Dismiss")
  first.set_storage_full(false)

  second = open_puzzle("lesson-2")
  place(second, "north", "B1")
  place(second, "south", "C3")
  place(first, "north", "D1")
  expect not is_warning(first) and not first.is_visible("Dismiss")

  first.reload()
  expect drawn(first) == "oNoN .... .... o.o."
  for (slug, sketch) in [("lesson-1", "oNo ... oSo"), ("lesson-2", "oNo ... o.S")] {
    first.visit("/?puzzle={slug}")
    expect drawn(first) == sketch and first.count(css(".done")) == 1
  }
}

test "if two tabs changed one puzzle, the saved marks win, and the player is told" {
  first = open_puzzle("lesson-4")
  first.set_storage_full(true)
  place(first, "north", "B1")
  first.set_storage_full(false)
  place(open_puzzle("lesson-4"), "south", "B4")

  place(first, "blank", "A2")
  expect drawn(first) == "o.o. .... .... oSo."
  expect first.is_visible("Another tab has just changed this table, so your move wasn't made.")
  place(first, "blank", "A3")
  expect not is_warning(first)
  first.reload()
  expect drawn(first) == "o.o. .... x... oSo."
}
