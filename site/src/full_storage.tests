// A tab whose saves fail, and what it saves once there's room.
import random
import test_tabs { BrowserTab, css, open_tab, wait }
import ./player {
  drawn, is_warning, open_puzzle, pencil, place, read_and_dismiss_toasts, read_save, save_elsewhere,
  symbol, write_save_text,
}
import ./sketches { saved_letters }

with test_tabs

test "the game goes on when nothing can be saved" {
  tab = open_tab("/")
  tab.set_storage_full(true)
  place(tab, "north", "B1")
  place(tab, "south", "B3")
  expect tab.is_visible("Every needle agrees")
}

test "a tab that can't save goes on saying so, until there's room" {
  tab = open_puzzle("lesson-1")
  tab.set_storage_full(true)
  place(tab, "north", "B1")
  place(tab, "blank", "A2 B2")
  expect read_save(tab).marks.is_empty()
  expect tab.has_text(css("main"), "Your moves aren't being saved")
  tab.set_storage_full(false)
  open_puzzle("lesson-2").close()
  place(tab, "blank", "C2")
  expect read_save(tab).marks.get("lesson-1") == "xNxxxxx.x"
  expect not tab.has_text(css("main"), "Your moves aren't being saved")
}

test "however storage fills and empties, a move is either saved or warned of" {
  set_time_limit(120s)
  var rng = random.new(each(0..8))
  tab = open_puzzle("lesson-4")
  for cell in "B1 D1 A2 B2 C2 D2 A3 B3".words() {
    tab.set_storage_full(rng.chance(0.3))
    if rng.chance(0.2) { open_puzzle("lesson-{1 + rng.below(3)}").close() }
    place(tab, "blank", cell)
    letters = saved_letters(drawn(tab))
    expect is_warning(tab) == (read_save(tab).marks.get("lesson-4") != letters)
  }
}

test "once there's room, a move saves all that was waiting, and keeps what another tab saved" {
  first = open_puzzle("lesson-1")
  first.set_storage_full(true)
  place(first, "north", "B1")
  place(first, "south", "B3")
  for _ in 0..3 { first.click("Next puzzle") }
  place(first, "north", "B1")
  expect is_warning(first) and first.count(css("[role='alert']")) == 1
  first.set_storage_full(false)

  second = open_puzzle("lesson-2")
  place(second, "north", "B1")
  place(second, "south", "C3")
  place(first, "north", "D1")
  expect not is_warning(first) and first.count(css("[role='alert']")) == 0

  first.reload()
  expect drawn(first) == "oNoN .... .... o.o."
  for (slug, sketch) in [("lesson-1", "oNo ... oSo"), ("lesson-2", "oNo ... o.S")] {
    first.visit("/?puzzle={slug}")
    expect drawn(first) == sketch and first.count(css(".done")) == 1
  }
}

test "if two tabs changed one puzzle, the saved marks win, and the player is told" {
  first = open_puzzle("lesson-4")
  first.set_storage_full(true)
  place(first, "north", "B1")
  first.set_storage_full(false)
  place(open_puzzle("lesson-4"), "south", "B4")

  place(first, "blank", "A2")
  expect drawn(first) == "o.o. .... .... oSo."
  expect first.is_visible("Another tab has just changed this table, so your move wasn't made.")
  place(first, "blank", "A3")
  expect not is_warning(first)
  wait(1m)
  expect first.is_visible(
    "Another tab has changed Lesson 4, so your unsaved marks there were replaced."
  )
  first.reload()
  expect drawn(first) == "o.o. .... x... oSo."
}

test "one toast names every puzzle whose unsaved marks were replaced" {
  first = open_puzzle("lesson-1")
  first.set_storage_full(true)
  for _ in 0..2 {
    place(first, "north", "B1")
    first.click("Next puzzle")
  }

  first.set_storage_full(false)
  second = open_puzzle("lesson-1")
  place(second, "blank", "A2")
  second.click("Next puzzle")
  place(second, "blank", "A2")
  expect is_warning(first)
  place(first, "blank", "A3")
  expect not is_warning(first)
  expect first.is_visible(
    "Another tab has changed Lesson 1 and Lesson 2, so your unsaved marks there were replaced."
  )
  first.reload()
  expect drawn(first) == "o... .o.o x... ...."
  for sketch in ["o.o x.. o..", "o.o x.. o.o"] {
    first.click("Previous puzzle")
    expect drawn(first) == sketch
  }
}

test "unsaved notes are saved once there's room, unless another tab has pencilled that table" {
  (slug, kept) = each(("lesson-2", "o.o n.. o.o"), ("lesson-1", "o.o .s. o.o"))
  tab = open_puzzle("lesson-1")
  tab.set_storage_full(true)
  pencil(tab, "north", "A2")
  tab.set_storage_full(false)
  pencil(open_puzzle(slug), "south", "B2")
  tab.click("Next puzzle")
  expect (slug == "lesson-1") == tab.is_visible(
    "Another tab has changed Lesson 1, so your unsaved marks there were replaced."
  )
  expect drawn(open_puzzle("lesson-1")) == kept
}

test "a mark that another tab has made and taken back doesn't replace unsaved ones" {
  tab = open_puzzle("lesson-4")
  tab.set_storage_full(true)
  place(tab, "north", "B1")
  tab.set_storage_full(false)
  place(open_puzzle("lesson-4"), "south", "B4 B4")
  place(tab, "north", "D1")
  tab.reload()
  expect drawn(tab) == "oNoN .... .... o.o."
}

test "a tab with unsaved marks saves all that it has, even if the save was wiped or damaged" {
  tab = open_puzzle("lesson-1")
  place(tab, "north", "B1")
  place(tab, "south", "B3")
  tab.click("Next puzzle")
  place(tab, "north", "B1")
  tab.set_storage_full(true)
  place(tab, "blank", "A2")
  tab.set_storage_full(false)
  write_save_text(tab, each(none, some("garbage")))
  place(tab, "blank", "B2")
  expect read_save(tab).marks.values() == ["xNx...xSx", "xNxxx.x.."]
  expect read_save(tab).solved == ["lesson-1"] and not is_warning(tab)
}

test "marks that a tab only hears of as its save fails aren't later taken for a clash" {
  tab = open_puzzle("lesson-2")
  save_elsewhere(tab, "lesson-1", "xN", is_heard: false)
  tab.set_storage_full(true)
  tab.click("Previous puzzle")
  place(tab, "blank", "A2")
  tab.set_storage_full(false)
  place(tab, "blank", "B2")
  expect read_save(tab).marks.get("lesson-1") == "xNxxx.x.x" and tab.count(css(".toast")) == 0
}

test "both tabs' places are kept, and the page reopens where this one went last" {
  tab = open_puzzle("lesson-4")
  tab.click("Gentle")
  tab.set_storage_full(true)
  tab.click("Next puzzle")
  tab.click("Learn")
  tab.set_storage_full(false)
  open_puzzle("steady-3").close()
  place(tab, "north", "B1")
  expect read_save(tab).recent == ["steady-3", "gentle-2", "lesson-4"]
}

// A plain model of lessons 1 and 2, in which each move leads to the next stage.
table Stage | poles: Str | next: Int {
  untouched | ""         | 1
  begun     | "N"        | 2
  solved    | "NS"       | 3
  cleared   | ""         | 1
}

const south_cells = ["B3", "C3"]

data Games { stages: List<Stage> = [:untouched, :untouched], wins: List<Bool> = [false, false] }
data ModelTab { page: BrowserTab, open: Int = 0, seen: Games = Games {}, own: Games = Games {} }

// Returns the lessons whose unsaved marks gave way.
fn ModelTab.take_in(edit self, save: Games) -> List<Int> {
  var lost = List<Int>()
  for lesson, stage in save.stages {
    if save.wins[lesson] { @own.wins[lesson] = true }
    if stage == @seen.stages[lesson] { continue }
    if not [stage, @seen.stages[lesson]].has(@own.stages[lesson]) { lost.push(lesson) }
    @own.stages[lesson] = stage
  }

  @seen = save
  lost
}

// The move only counts if the table is still as it was shown.
fn ModelTab.play(edit self, shown: Stage) {
  match shown {
    :untouched | :cleared => place(@page, "north", "B1")
    :begun => place(@page, "south", south_cells[@open])
    :solved => @page.click("Clear")
  }

  if @own.stages[@open] != shown { return }
  @own.stages[@open] = Stage.all[shown.next]
  if shown == :begun { @own.wins[@open] = true }
}

test "however two tabs play as storage fills and empties, all is saved once there's room" {
  set_time_limit(120s)
  var rng = random.new(each(0..8))
  var tabs = List.filled_by(2, _ => ModelTab { page: open_puzzle("lesson-1") })
  var save = Games {}
  for _ in 0..25 {
    edit tab = tabs[rng.below(2)]
    page = copy tab.page

    // A tab that can't save only looks at the other's moves when it next tries.
    if not is_warning(page) { _ = tab.take_in(save) }
    (shown, is_full) = (copy tab.own.stages[tab.open], rng.chance(0.4))
    lost = tab.take_in(save)
    page.set_storage_full(is_full)
    if rng.chance(0.25) {
      page.click(if tab.open == 0 { "Next puzzle" } else { "Previous puzzle" })
      tab.open = 1 - tab.open
    } else {
      tab.play(shown)
    }

    expect is_full or not is_warning(page)
    if not is_warning(page) { (save, tab.seen) = (tab.own, tab.own) }
    on_table = symbol(page, "B1") + symbol(page, south_cells[tab.open])
    expect on_table.replace(".", "") == tab.own.stages[tab.open].poles

    (stored, said) = (read_save(page), read_and_dismiss_toasts(page))
    for lesson, stage in save.stages {
      slug = "lesson-{lesson + 1}"
      expect (stored.marks.get(slug) else "").replace(".", "").replace("x", "") == stage.poles
      expect stored.cleared.has(slug) == (stage == :cleared)
      expect stored.solved.count(it => it == slug) == Int(save.wins[lesson])
      expect said.contains("Lesson {lesson + 1}") == lost.has(lesson)
    }
  }
}
