import random
import test_tabs { BrowserTab, css, open_tab }
import ./places { latest_at }
import ./player { open_puzzle, place, read_save, write_save }

with test_tabs

test "a solved puzzle is counted once, stays counted, and leads on to the next" {
  tab = open_tab("/")
  expect tab.address() == "/?puzzle=lesson-1" and tab.is_disabled("Previous puzzle")
  place(tab, "north", "B1")
  place(tab, "south", "B3")
  tab.click("Clear")
  expect tab.count(css(".done")) == 1
  tab.click("Undo")
  tab.click("On to Lesson 2")
  expect tab.texts(css("h2, .tally")) == ["Lesson 2", "1 solved at this level"]
  expect tab.address() == "/?puzzle=lesson-2" and tab.count(css(".done")) == 0
  tab.click("Gentle")
  expect tab.texts(css("h2, .tally")) == ["Gentle 1", "0 solved at this level"]
}

fn win_lesson_6(tab: BrowserTab) {
  place(tab, "north", "A1")
  place(tab, "south", "D4")
}

test "going on from the lessons leads back to the Gentle puzzle that was last open" {
  tab = open_puzzle("gentle-250")
  tab.click("Learn")
  for _ in 0..6 { tab.click("Next puzzle") }
  expect tab.texts(css("h2")) == ["Gentle 250"] and tab.address() == "/?puzzle=gentle-250"
  tab.click("Learn")
  expect tab.texts(css("h2")) == ["Lesson 6"]
  win_lesson_6(tab)
  tab.click("On to Gentle 250")
  expect tab.texts(css("h2")) == ["Gentle 250"]
}

test "going on to a level that has never been open leads to its first puzzle" {
  tab = open_puzzle("lesson-6")
  win_lesson_6(tab)
  tab.click("On to Gentle 1")
  expect tab.texts(css("h2")) == ["Gentle 1"]
}

test "going on from the end of a level keeps both places, and a link moves one" {
  tab = open_puzzle("steady-40")
  tab.visit("/?puzzle=gentle-999")
  tab.click("Next puzzle")
  expect tab.texts(css("h2")) == ["Steady 40"]
  tab.click("Gentle")
  expect tab.texts(css("h2")) == ["Gentle 999"]
  tab.visit("/?puzzle=steady-1")
  for level in ["Gentle", "Steady"] { tab.click(level) }
  expect tab.texts(css("h2")) == ["Steady 1"]
}

// Each level's tab, its name in a title, and its last number.
const levels = [
  ("Learn", "Lesson", 6), ("Gentle", "Gentle", 999), ("Steady", "Steady", 999),
  ("Tricky", "Tricky", 999), ("Fiendish", "Fiendish", 999),
]

fn slug(level: Int, number: Int) -> Text { "{levels[level].1.lower_ascii()}-{number}" }

test "however you move about, only a link or a step within a level moves your place there" {
  set_time_limit(120s)
  var rng = random.new(each(0..6))
  tab = open_puzzle("lesson-6")
  var places = [6, 1, 1, 1, 1], level = 0
  for _ in 0..25 {
    other = rng.below(5)
    last = levels[other].2
    number = [2, last, last][rng.below(3)]
    match rng.below(7) {
      0 => {
        tab.visit("/?puzzle={slug(other, number)}")
        (level, places[other]) = (other, number)
      }
      1 if other != level => {
        // Another tab follows a link, and this one may not hear of it.
        var save = read_save(tab)
        save.recent.retain(it => not it.starts_with(levels[other].1.lower_ascii()))
        save.recent.push(slug(other, number))
        write_save(tab, save, is_heard: rng.chance(0.5))
        places[other] = number
      }
      2 | 3 if tab.is_enabled("Next puzzle") => {
        tab.click("Next puzzle")
        if places[level] == levels[level].2 { level += 1 } else { places[level] += 1 }
      }
      4 if places[level] > 1 => {
        tab.click("Previous puzzle")
        places[level] -= 1
      }
      else => {
        tab.click(levels[other].0)
        level = other
      }
    }

    expect tab.texts(css("h2")) == ["{levels[level].1} {places[level]}"]
    for index, saved in Level.all {
      expect latest_at(read_save(tab).recent, saved).number == places[index]
    }
  }
}

test "choosing the level that's already open keeps the moves to undo" {
  tab = open_puzzle("lesson-4")
  tab.click("Learn")
  place(tab, "north", "B1")
  tab.click("Learn")
  expect tab.texts(css("h2")) == ["Lesson 4"] and tab.is_enabled("Undo")
}
