import test_tabs { css, open_blank_tab, wait }
import ./player { drawn, open_puzzle, open_with_save, place, write_save_text }

with test_tabs

const notice = "Your saved games couldn't be read, so you're starting afresh."

test "a save that can't be read is reported, until the page is left" {
  tab = open_with_save("/?puzzle=lesson-4", "garbage")
  expect drawn(tab) == "o.o. .... .... o.o." and tab.is_visible(notice)
  place(tab, "north", "B1")
  tab.reload()
  expect drawn(tab) == "oNo. .... .... o.o." and not tab.is_visible(notice)
}

test "a first visit says nothing about saves" {
  expect not open_with_save("/?puzzle=lesson-4", none).is_visible(notice)
}

test "however a save is damaged, either its games come back or the page says that they didn't" {
  set_time_limit(120s)
  whole = `{"marks":{"lesson-4":"xN"},"cleared":{},"solved":["lesson-4"],"recent":[]}`
  saves = List.filled_by(whole.size / 8, cut => Text(whole[..cut * 8]))
    + [whole, whole + "}", whole.replace("[]", "7"), whole.replace(`"xN"`, "[]"), "null", "[]"]
  for save in saves {
    tab = open_with_save("/?puzzle=lesson-4", save)
    is_back = tab.is_visible("B1, north pole") and tab.count(css(".done")) == 1
    expect is_back == (save == whole) and tab.is_visible(notice) != is_back
    tab.close()
  }
}

test "whatever happens on the page, the notice stays until it's dismissed" {
  tab = open_blank_tab()
  write_save_text(tab, "garbage")
  tab.set_storage_full(each(false, true))
  tab.visit("/?puzzle=lesson-4")
  always(
    () => tab.is_visible(notice),
    () => {
      place(tab, "north", "B1 B2")
      tab.click("Hint")
      tab.click("Next puzzle")
      place(open_puzzle("lesson-5"), "north", "B1")
      wait(1m)
    },
  )

  tab.click(css(".unreadable button"))
  expect tab.is_focused(css(".cell[tabindex='0']"))
  place(tab, "blank", "A3")
  tab.click("Next puzzle")
  expect not tab.is_visible(notice)
}

test "a save that's damaged while a tab is open loses nothing, since that tab writes it again" {
  tab = open_puzzle("lesson-4")
  place(tab, "north", "B1")
  write_save_text(tab, "garbage", is_heard: each(true, false))
  place(tab, "north", "D1")
  expect not tab.is_visible(notice)
  tab.reload()
  expect drawn(tab) == "oNoN .... .... o.o." and not tab.is_visible(notice)
}
