// The puzzles that the page offers, and their names.
import ./generator { Recipe, generate }
import ./lessons { Lesson, course, sketched_clues }
import ./puzzle { Puzzle }

pub table Level | title: Str | recipe: Recipe? {
  lesson        | "Lesson"   | none
  gentle        | "Gentle"   | Recipe { size: 4, pairs: 2, skill: :one_needle, fewest_compasses: 6 }
  steady        | "Steady"   | Recipe { size: 5, pairs: 3, skill: :one_needle, fewest_compasses: 9 }
  tricky        | "Tricky"   | Recipe { size: 6, pairs: 4, skill: :whole_line, fewest_compasses: 12 }
  fiendish      | "Fiendish" | Recipe { size: 7, pairs: 5, skill: :counting, fewest_compasses: 14 }
}

pub fn Level.puzzle_count(self) -> Int {
  if self == :lesson { course.size } else { 999 }
}

pub data PuzzleId { level: Level, number: Int } where 1 <= number <= level.puzzle_count()

pub fn PuzzleId.of(level: Level, number: Int) -> PuzzleId? {
  if 1 <= number <= level.puzzle_count() { PuzzleId { level, number } } else { none }
}

pub fn PuzzleId.previous(self) -> PuzzleId? { PuzzleId.of(@level, @number - 1) }

pub fn PuzzleId.next(self) -> PuzzleId? { PuzzleId.of(@level, @number + 1) }

// A name such as "tricky-12", for links and saved games.
pub fn PuzzleId.slug(self) -> Text { "{@level.name}-{@number}" }

pub fn PuzzleId.parse(slug: Str) -> PuzzleId? {
  (level, some(number)) = slug.cut('-') else return none
  PuzzleId.of(try Level.from_name(level), try number.to_int())
}

pub fn PuzzleId.title(self) -> Text { "{@level.title} {@number}" }

pub fn PuzzleId.lesson(self) -> Lesson? {
  if @level == :lesson { course[@number - 1] } else { none }
}

pub fn PuzzleId.puzzle(self) -> Puzzle {
  if @level.recipe is some(recipe) { return generate(recipe, @number) }
  clues = sketched_clues(course[@number - 1].sketch)
  Puzzle.solve(clues, :counting) else panic("every lesson can be solved")
}
