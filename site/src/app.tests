import test_tabs { css, open_tab }
import ./player { drawn, open_puzzle }

with test_tabs

test "a first visit opens the first lesson" {
  tab = open_tab(each("/", "/?puzzle=nonsense", "/?puzzle=lesson-7"))
  expect drawn(tab) == "o.o ... o.o"
  expect tab.has_text(css(".goal"), "Push and pull")
}

test "a puzzle says how many poles it hides" {
  expect open_puzzle("steady-1").texts(css(".goal b")) == ["Find 3 north and 3 south poles."]
}
