// What the browser remembers between visits. Puzzles are known by their slugs, and their notes
// count as marks.
import json { Json }
import ./catalog { Level, PuzzleId }
import ./clues { Clues }
import ./letters { replay, spell }
import ./position { Position }

// What's kept of one puzzle. If its last move was a Clear, `cleared` has the marks from before it.
pub data SavedMarks { position: Position, cleared: Position? = none }

// What was in storage when a save was begun. The number is random, and tells such saves apart.
pub type Origin = unknown | empty(Int) | damaged(Int)

pub data Progress {
  marks: Map<Text, Text> = Map(),
  cleared: Map<Text, Text> = Map(),
  solved: List<Text> = [],
  // The player's place at each level, which places.stet looks after.
  recent: List<Text> = [],
  origin: Origin = :unknown,
}

pub Origin is Json
pub Progress is Json

// Records a move, unless the player made it without seeing the marks that are saved.
pub fn Progress.record(edit self, id: PuzzleId, seen: SavedMarks, next: SavedMarks) -> Bool {
  spec is_win = next.position.clues.is_solved_by(next.position.layout)
  claim if (old self).saved_marks(id, seen.position.clues) returns saved {
    result == (saved == seen)
  }

  claim if not result { identical(self, old self) }
  claim if result { @cleared.has(id.slug()) == (next.cleared is not none) }
  claim every slug, letters in old @marks { slug == id.slug() or @marks.get(slug) == letters }
  claim every slug, letters in old @cleared { slug == id.slug() or @cleared.get(slug) == letters }
  claim every slug in old @solved { @solved.has(slug) }
  claim @has_solved(id) == (old @has_solved(id) or (result and is_win))

  if @saved_marks(id, seen.position.clues) != seen { return false }
  @set_marks(id.slug(), spell(next.position), next.cleared.map(spell))
  if next.position.is_solved() and not @has_solved(id) { @solved.push(id.slug()) }
  true
}

pub fn Progress.set_marks(edit self, slug: Str, marks: Str, cleared: Text?) {
  @marks[slug] = marks
  if cleared is some(letters) { @cleared[slug] = letters } else { _ = @cleared.swap_remove(slug) }
}

pub fn Progress.saved_marks(self, id: PuzzleId, clues: Clues) -> SavedMarks {
  SavedMarks {
    position: replay(@marks.get(id.slug()) else "", clues),
    cleared: @cleared.get(id.slug()).map(letters => replay(letters, clues)),
  }
}

pub fn Progress.has_solved(self, id: PuzzleId) -> Bool { @solved.has(id.slug()) }

pub fn Progress.solved_count(self, level: Level) -> Int {
  @solved.count(slug => PuzzleId.parse(slug)?.level == level)
}
