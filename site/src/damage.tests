// A save that's damaged or wiped, before the page opens or while tabs are open.
import random
import test_tabs { BrowserTab, css, open_blank_tab, open_tab, wait }
import ./player {
  drawn, is_warning, open_puzzle, open_with_save, place, read_and_dismiss_toasts, read_save,
  read_save_text, symbol, write_save_text,
}
import ./sketches { saved_letters }

with test_tabs

const notice = "Your saved games couldn't be read, so you're starting afresh."

test "a save that can't be read is reported, until the page is left" {
  tab = open_with_save("/?puzzle=lesson-4", "garbage")
  expect drawn(tab) == "o.o. .... .... o.o." and tab.is_visible(notice)
  place(tab, "north", "B1")
  tab.reload()
  expect drawn(tab) == "oNo. .... .... o.o." and not tab.is_visible(notice)
}

test "a first visit says nothing about saves" {
  expect not open_with_save("/?puzzle=lesson-4", none).is_visible(notice)
}

test "however a save is damaged, either its games come back or the page says that they didn't" {
  set_time_limit(120s)
  whole = `{"marks":{"lesson-4":"xN"},"cleared":{},"solved":["lesson-4"],"recent":[]}`
  saves = List.filled_by(whole.size / 8, cut => Text(whole[..cut * 8]))
    + [whole, whole + "}", whole.replace("[]", "7"), whole.replace(`"xN"`, "[]"), "null", "[]"]
  for save in saves {
    tab = open_with_save("/?puzzle=lesson-4", save)
    is_back = tab.is_visible("B1, north pole") and tab.count(css(".done")) == 1
    expect is_back == (save == whole) and tab.is_visible(notice) != is_back
    tab.close()
  }
}

test "whatever happens on the page, the notice stays until it's dismissed" {
  tab = open_blank_tab()
  write_save_text(tab, "garbage")
  tab.set_storage_full(each(false, true))
  tab.visit("/?puzzle=lesson-4")
  always(
    () => tab.is_visible(notice),
    () => {
      place(tab, "north", "B1 B2")
      tab.click("Hint")
      tab.click("Next puzzle")
      place(open_puzzle("lesson-5"), "north", "B1")
      wait(1m)
    },
  )

  tab.click(css(".unreadable button"))
  expect tab.is_focused(css(".cell[tabindex='0']"))
  place(tab, "blank", "A3")
  tab.click("Next puzzle")
  expect not tab.is_visible(notice)
}

test "a save that's damaged while a tab is open loses nothing, since that tab writes it again" {
  tab = open_puzzle("lesson-4")
  place(tab, "north", "B1")
  write_save_text(tab, "garbage", is_heard: each(true, false))
  place(tab, "north", "D1")
  expect not tab.is_visible(notice)
  tab.reload()
  expect drawn(tab) == "oNoN .... .... o.o." and not tab.is_visible(notice)
}

test "a save that breaks the rules loses just the marks that do" {
  tab = open_puzzle("lesson-4")
  write_save_text(tab, `{"marks": {"lesson-4": "SN.?xNNSN"}}`)
  tab.reload()
  expect drawn(tab) == "oNo. x.NS .... o.o."
}

fn cut_save_short(tab: BrowserTab, is_heard: Bool) {
  save = read_save_text(tab) else panic("a visit is saved")
  write_save_text(tab, save[..save.size - 5], is_heard: is_heard)
}

fn win_one_lesson_and_begin_the_next() -> BrowserTab {
  tab = open_puzzle("lesson-1")
  place(tab, "north", "B1")
  place(tab, "south", "B3")
  tab.click("On to Lesson 2")
  place(tab, "north", "B1")
  tab
}

test "a second tab that opens on a damaged save leaves the first tab its marks and wins" {
  first = win_one_lesson_and_begin_the_next()
  cut_save_short(first, each(false, true))
  _ = open_puzzle("gentle-1")
  expect drawn(first) == "oNo ... o.." and first.is_visible("1 solved at this level")
  expect first.is_enabled("Undo") and first.count(css(".toast")) == 0
  place(first, "blank", "A2")
  first.reload()
  expect drawn(first) == "oNo x.. o.." and first.is_visible("1 solved at this level")
}

test "after damage, the first tab's games are saved again along with what the second has played" {
  first = win_one_lesson_and_begin_the_next()
  cut_save_short(first, each(false, true))
  second = open_puzzle("gentle-1")
  place(second, "blank", "C4")
  place(first, "blank", "A2")
  for tab in [first, second] { tab.reload() }

  expect drawn(first) == "oNo x.. o.." and first.is_visible("1 solved at this level")
  expect drawn(second) == "..o. o.o. ..o. oox."
  first.click("Previous puzzle")
  expect drawn(first) == "oNo ... oSo"
}

const clash = "Another tab has changed Lesson 2, so your unsaved marks there were replaced."

// Has a second tab play on a tab's save, in such a way that the first hears only of the outcome.
fn while_frozen(tab: BrowserTab, slug: Str, is_heard: Bool, play: fn(BrowserTab)) {
  other = open_blank_tab(browser: "other")
  write_save_text(other, read_save_text(tab))
  other.visit("/?puzzle={slug}")
  play(other)
  write_save_text(tab, read_save_text(other), is_heard: is_heard)
}

test "if both tabs have marks in one puzzle, the saved ones win, and the page names it" {
  tab = open_puzzle("lesson-2")
  place(tab, "north", "B1")
  cut_save_short(tab, false)
  while_frozen(tab, "lesson-2", true, other => place(other, "south", "C3"))
  expect drawn(tab) == "o.o ... o.S" and tab.is_visible(clash)
  tab.reload()
  expect drawn(tab) == "o.o ... o.S"
}

test "a tab that's behind doesn't silently put its older marks in place of a damaged save's" {
  tab = open_puzzle("lesson-2")
  place(tab, "north", "B1")
  older = read_save_text(tab)
  place(tab, "blank", "A2")
  behind = open_blank_tab(browser: "other")
  write_save_text(behind, older)
  behind.visit("/?puzzle=lesson-2")
  cut_save_short(behind, false)
  behind.click("Next puzzle")
  write_save_text(tab, read_save_text(behind))
  expect drawn(tab) == "oNo ... o.." and tab.is_visible(clash)
}

test "after damage, the second tab's places are the later ones, and the first tab's others are kept" {
  first = open_puzzle("steady-40")
  first.visit("/?puzzle=gentle-250")
  first.click("Learn")
  cut_save_short(first, false)
  _ = open_puzzle("gentle-3")
  expect read_save(first).recent == ["steady-40", "lesson-1", "gentle-3"]
}

test "a tab that finds no room to save its games again warns, and saves them once there is" {
  tab = win_one_lesson_and_begin_the_next()
  cut_save_short(tab, false)
  fresh = open_tab("/?puzzle=gentle-1", browser: "other")
  write_save_text(fresh, "garbage")
  fresh.reload()
  tab.set_storage_full(true)
  write_save_text(tab, read_save_text(fresh))
  expect drawn(tab) == "oNo ... o.." and is_warning(tab)
  tab.set_storage_full(false)
  place(tab, "blank", "A2")
  expect read_save(tab).marks.values() == ["xNx...xSx", "xNxx..x.."]
  expect read_save(tab).solved == ["lesson-1"] and tab.count(css(".toast, .unsaved")) == 0
}

test "clearing the browser's data empties an open tab" {
  tab = win_one_lesson_and_begin_the_next()
  write_save_text(tab, none)
  expect drawn(tab) == "o.o ... o.." and tab.is_visible("0 solved at this level")
  _ = open_puzzle("gentle-1")
  place(tab, "blank", "A2")
  expect read_save(tab).marks.values() == ["x.xx..x.."] and read_save(tab).solved.is_empty()
}

test "clearing the data empties a tab that only finds out after another has begun a new save" {
  tab = win_one_lesson_and_begin_the_next()
  write_save_text(tab, none, is_heard: false)
  while_frozen(tab, "gentle-1", each(true, false), other => place(other, "blank", "C4"))
  tab.click("Previous puzzle")
  expect drawn(tab) == "o.o ... o.o" and tab.is_visible("0 solved at this level")
  expect read_save(tab).marks.keys() == ["gentle-1"]
}

// The right marks for lessons 1 and 2. A move only ever adds one, so none should go unannounced.
const moves = [
  [("north", "B1"), ("south", "B3"), ("blank", "A2"), ("blank", "B2")],
  [("north", "B1"), ("south", "C3"), ("blank", "A2"), ("blank", "B2")],
]

data Player { tab: BrowserTab, lesson: Int }

fn Player.marked(self) -> List<Text> {
  moves[@lesson].map(move => Text(move.1)).filter(cell => symbol(@tab, cell) != ".")
}

fn Player.wins(self) -> Int {
  @tab.texts(css(".tally"))[0].cut(' ').0.to_int() else panic("the tally starts with a number")
}

// Makes a move, or if the table is finished, leaves it and comes back. Either one saves.
fn Player.play(self, choice: Int) {
  if @tab.is_visible(css(".finish")) {
    for button in ["Next puzzle", "Previous puzzle"] { @tab.click(button) }
  } else {
    marked = @marked()
    left = moves[@lesson].filter(move => not marked.has(move.1))
    (piece, cell) = left[choice % left.size]
    place(@tab, piece, cell)
  }
}

test "however a save is damaged, no tab loses a win, or loses a mark without saying so" {
  set_time_limit(120s)
  var rng = random.new(each(0..8))

  // Each tab has a browser of its own, and the test carries the save between them. So a tab may
  // hear of it late, as a frozen one does, or not at all.
  players = List.filled_by(3, index => Player {
    tab: open_tab("/?puzzle=lesson-{1 + index / 2}", browser: "{index}"),
    lesson: index / 2,
  })

  var save = read_save_text(players[0].tab) else ""
  for player in players {
    write_save_text(player.tab, save)
    player.tab.reload()
  }

  for _ in 0..30 {
    if rng.chance(0.25) { save.truncate(rng.below(max(save.size, 1))) }
    player = players[rng.below(3)]
    (tab, marked, wins) = (player.tab, player.marked(), player.wins())
    tab.set_storage_full(false)
    write_save_text(tab, save, is_heard: rng.chance(0.5))
    tab.set_storage_full(rng.chance(0.15))
    if rng.chance(0.2) {
      tab.reload()
    } else {
      player.play(rng.below(12))
      (now_marked, said) = (player.marked(), read_and_dismiss_toasts(tab))
      expect player.wins() >= wins
      expect marked.all(cell => now_marked.has(cell)) or said.contains("Lesson {player.lesson + 1}")
      if not is_warning(tab) {
        letters = saved_letters(drawn(tab))
        expect read_save(tab).solved.size == player.wins()
        expect now_marked.is_empty()
          or read_save(tab).marks.get("lesson-{player.lesson + 1}") == letters
      }
    }

    save = read_save_text(tab) else ""
  }
}

test "a second tab that opens the same puzzle on a damaged save gets the first tab's games" {
  first = win_one_lesson_and_begin_the_next()
  cut_save_short(first, each(false, true))
  second = open_puzzle("lesson-2")
  for tab in [first, second] {
    expect drawn(tab) == "oNo ... o.." and tab.is_visible("1 solved at this level")
    expect tab.count(css(".toast")) == 0
  }

  expect second.is_visible(notice) and not first.is_visible(notice)
}
