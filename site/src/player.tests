// Steps that the page tests share.
import json
import test_tabs { BrowserTab, css, open_blank_tab, open_tab }
import ./progress { Progress }

pub fn open_puzzle(slug: Str) -> BrowserTab { open_tab("/?puzzle={slug}") }

pub fn open_with_save(address: Str, save: Str?) -> BrowserTab {
  tab = open_blank_tab()
  write_save_text(tab, save)
  tab.visit(address)
  tab
}

pub fn open_on_touch_screen(slug: Str, width: Int, height: Int) -> BrowserTab {
  tab = open_blank_tab()
  tab.add_touch_screen()
  tab.visit("/?puzzle={slug}")
  tab.resize(width, height)
  tab
}

pub fn pick_up(tab: BrowserTab, piece: Str) { tab.click(css(".tool-{piece}")) }

// Picks up a piece, and clicks cells such as "A1 B2".
pub fn place(tab: BrowserTab, piece: Str, cells: Str) {
  pick_up(tab, piece)
  for cell in cells.words() { tab.click(css("#cell-{cell}")) }
}

// Pencils notes that rule a pole out, and turns Pencil off again.
pub fn pencil(tab: BrowserTab, pole: Str, cells: Str) {
  tab.click("Pencil")
  place(tab, pole, cells)
  tab.click("Pencil")
}

fn press_button(tab: BrowserTab, button: Str, is_touch: Bool) {
  if is_touch { tab.tap(button) } else { tab.click(button) }
}

// Asks for a hint, and then for its answer.
pub fn reveal_hint(tab: BrowserTab, is_touch: Bool = false) {
  press_button(tab, "Hint", is_touch)
  press_button(tab, "Show me", is_touch)
}

// Reveals a hint, and makes its move with "Mark it" or "Put it right".
pub fn follow_hint(tab: BrowserTab, button: Str, is_touch: Bool = false) {
  reveal_hint(tab, is_touch: is_touch)
  press_button(tab, button, is_touch)
}

pub fn press_h(tab: BrowserTab, times: Int) {
  for _ in 0..times { tab.press("h") }
}

// It's not taken from the page's code, since a change there would lose everyone's games.
const save_key = "needles"

pub fn read_save_text(tab: BrowserTab) -> Text? { tab.stored(:local, save_key) }

// Replaces the save, or with none wipes it, as another tab would.
pub fn write_save_text(tab: BrowserTab, text: Str?, is_heard: Bool = true) {
  tab.store(:local, save_key, text, is_heard: is_heard)
}

pub fn read_save(tab: BrowserTab) -> Progress {
  json.decode<Progress>(read_save_text(tab) else panic("a visit is saved"))
}

pub fn write_save(tab: BrowserTab, save: Progress, is_heard: Bool = true) {
  write_save_text(tab, json.encode(save), is_heard: is_heard)
}

// Saves a puzzle's marks, with a letter for each cell, as another tab would.
pub fn save_elsewhere(tab: BrowserTab, slug: Str, marks: Str, is_heard: Bool = true) {
  write_save_text(tab, "\{\"marks\": \{\"{slug}\": \"{marks}\"}}", is_heard: is_heard)
}

// Whether the page says that moves aren't being saved.
pub fn is_warning(tab: BrowserTab) -> Bool { tab.is_visible(css(".unsaved")) }

pub fn read_and_dismiss_toasts(tab: BrowserTab) -> Text {
  var said = ""
  while tab.is_visible(css(".toast")) {
    said.add(tab.texts(css(".toast")).join(" "))
    tab.click(css(".toast button"))
  }

  said
}

pub fn label(tab: BrowserTab, cell: Str) -> Text? {
  tab.attribute(css("#cell-{cell}"), "aria-label")
}

// What's drawn on the board, as a word for each row, with "x" for a blank, "o" for a compass, and
// "n" or "s" for a note.
pub fn drawn(tab: BrowserTab) -> Text {
  columns = tab.texts(css(".labels-down span"))
  rows = tab.texts(css(".labels-across span"))
  rows.map(row => columns.map(column => symbol(tab, column + row)).join("")).join(" ")
}

pub fn symbol(tab: BrowserTab, cell: Str) -> Text {
  for (class, letter) in [
    ("compass", "o"), ("token-north", "N"), ("token-south", "S"), ("token-blank", "x"),
    ("not-north", "n"), ("not-south", "s"),
  ] {
    if tab.count(css("#cell-{cell} > .{class}")) == 1 { return letter }
  }

  "."
}
