import test_tabs { BrowserTab, css, open_blank_tab }
import ./player { drawn, place }

with test_tabs

const notice = "Your saved games couldn't be read, so you're starting afresh."

fn open_with_save(save: Str?) -> BrowserTab {
  tab = open_blank_tab()
  tab.store(:local, "needles", save)
  tab.visit("/?puzzle=lesson-4")
  tab
}

test "a save that can't be read is reported, until the page is left" {
  tab = open_with_save("garbage")
  expect drawn(tab) == "o.o. .... .... o.o." and tab.is_visible(notice)
  place(tab, "north", "B1")
  tab.reload()
  expect drawn(tab) == "oNo. .... .... o.o." and not tab.is_visible(notice)
}

test "a first visit says nothing about saves" { expect not open_with_save(none).is_visible(notice) }
