// What the browser remembers between visits. Puzzles are known by their slugs, and their notes
// count as marks.
import json { Json }
import ./catalog { Level, PuzzleId }
import ./clues { Clues }
import ./letters { replay, spell }
import ./places
import ./position { Position }

// What's kept of one puzzle. If its last move was a Clear, `cleared` has the marks from before it.
pub data Tabletop { position: Position, cleared: Position? = none }

// What was in storage when a save was begun. The number is random, and tells such saves apart.
pub type Origin = unknown | empty(Int) | damaged(Int)

pub data Progress {
  marks: Map<Text, Text> = Map(),
  cleared: Map<Text, Text> = Map(),
  solved: List<Text> = [],
  // The player's place at each level, which places.stet looks after.
  recent: List<Text> = [],
  origin: Origin = :unknown,
}

pub Origin is Json
pub Progress is Json

// Records a move, unless the player made it without seeing the marks that are saved.
pub fn Progress.record(edit self, id: PuzzleId, seen: Tabletop, next: Tabletop) -> Bool {
  spec is_win = next.position.clues.is_solved_by(next.position.layout)
  claim if (old self).tabletop(id, seen.position.clues) returns saved { result == (saved == seen) }
  claim if not result { identical(self, old self) }
  claim if result { @cleared.has(id.slug()) == (next.cleared is not none) }
  claim every slug, letters in old @marks { slug == id.slug() or @marks.get(slug) == letters }
  claim every slug, letters in old @cleared { slug == id.slug() or @cleared.get(slug) == letters }
  claim every slug in old @solved { @solved.has(slug) }
  claim @has_solved(id) == (old @has_solved(id) or (result and is_win))

  if @tabletop(id, seen.position.clues) != seen { return false }
  @set_marks(id.slug(), spell(next.position), next.cleared.map(spell))
  if next.position.is_solved() and not @has_solved(id) { @solved.push(id.slug()) }
  true
}

fn Progress.set_marks(edit self, slug: Str, marks: Str, cleared: Text?) {
  @marks[slug] = marks
  if cleared is some(letters) { @cleared[slug] = letters } else { _ = @cleared.swap_remove(slug) }
}

// Whether this save grew out of `seen`. No tab ever removes a puzzle or a win.
fn Progress.follows(self, seen: Progress) -> Bool {
  wins = Set.of(@solved)
  (@origin == seen.origin or @origin == :unknown)
    and seen.marks.all((slug, _) => @marks.has(slug))
    and seen.solved.all(slug => wins.has(slug))
}

// Whether a tab that last saw `seen` has to save its games again. It lets them go only if the
// browser's data has been cleared since.
pub fn Progress.has_lost(self, seen: Progress) -> Bool {
  spec was_cleared = @origin is :empty(_) and @origin != seen.origin
  claim if was_cleared { not result }
  claim if @origin is :damaged(_) and @origin != seen.origin { result }
  claim result or was_cleared or every slug in seen.solved { @solved.has(slug) }
  claim result or was_cleared or every slug, _ in seen.marks { @marks.has(slug) }

  if @origin is :empty(_) and @origin != seen.origin { return false }
  not @follows(seen)
}

// Adds a tab's `own` progress to the save, which was `seen` when that tab last looked. Returns the
// puzzles whose unsaved marks gave way. If the save didn't grow out of `seen`, all were unsaved.
pub fn Progress.take_in(edit self, seen: Progress, own: Progress) -> List<Text> {
  spec base = if (old self).follows(seen) { seen } else { Progress {} }
  claim every slug: Text {
    @solved.has(slug) == (old @solved.has(slug) or own.solved.has(slug))
  }

  claim every slug: Text {
    if (old self).has_changed(base, slug) { @has_same_marks(old self, slug) }
  }

  claim every slug, _ in own.marks {
    (old self).has_changed(base, slug) or @has_same_marks(own, slug)
  }

  claim every slug: Text {
    result.has(slug) == (own.has_changed(base, slug) and not @has_same_marks(own, slug))
  }

  if @follows(seen) { return @merge(seen, own) }

  // The new save's places are later than those that the tab saw.
  visits = places.ids(@recent)
  @recent = seen.recent
  for id in visits { places.visit(edit @recent, id) }

  @merge(Progress { ..seen, marks: Map(), cleared: Map() }, own)
}

// The save and `own` both grew out of `base`. Where both have changed a puzzle, the save's marks
// win.
fn Progress.merge(edit self, base: Progress, own: Progress) -> List<Text> {
  claim every slug: Text {
    @solved.has(slug) == (old @solved.has(slug) or own.solved.has(slug))
  }

  claim every slug: Text {
    if (old self).has_changed(base, slug) or not own.marks.has(slug) {
      @marks.get(slug) == old @marks.get(slug) and @cleared.get(slug) == old @cleared.get(slug)
    } else {
      @marks.get(slug) == own.marks.get(slug) and @cleared.get(slug) == own.cleared.get(slug)
    }
  }

  claim every slug: Text {
    result.has(slug) == (own.has_changed(base, slug) and not @has_same_marks(own, slug))
  }

  // Whatever the helpers say, no marks that another tab has saved are lost. This tab's only give
  // way to such marks, and never without a word.
  claim every slug, letters in old @marks {
    spec cleared = old @cleared.get(slug)
    (letters == (base.marks.get(slug) else "") and cleared == base.cleared.get(slug))
      or (@marks.get(slug) == letters and @cleared.get(slug) == cleared)
  }

  claim every slug, letters in own.marks {
    spec is_kept = @marks.get(slug) == letters and @cleared.get(slug) == own.cleared.get(slug)
    spec is_new =
      letters != (base.marks.get(slug) else "") or own.cleared.get(slug) != base.cleared.get(slug)
    spec is_contested = old @marks.get(slug) != base.marks.get(slug)
      or old @cleared.get(slug) != base.cleared.get(slug)
    is_kept or (is_contested and result.has(slug) == is_new)
  }

  var replaced = List<Text>()
  for slug, marks in own.marks {
    if not @has_changed(base, slug) {
      @set_marks(slug, marks, own.cleared.get(slug))
    } else if own.has_changed(base, slug) and not @has_same_marks(own, slug) {
      replaced.push(slug)
    }
  }

  wins = Set.of(@solved)
  @solved += own.solved.filter(slug => not wins.has(slug))
  for id in places.visits_since(own.recent, base.recent) { places.visit(edit @recent, id) }
  replaced
}

// A puzzle that's missing was lost along with the save, and not changed.
fn Progress.has_changed(self, base: Progress, slug: Str) -> Bool {
  @marks.has(slug) and not @has_same_marks(base, slug)
}

fn Progress.has_same_marks(self, other: Progress, slug: Str) -> Bool {
  (@marks.get(slug) else "") == (other.marks.get(slug) else "")
    and @cleared.get(slug) == other.cleared.get(slug)
}

pub fn Progress.tabletop(self, id: PuzzleId, clues: Clues) -> Tabletop {
  Tabletop {
    position: replay(@marks.get(id.slug()) else "", clues),
    cleared: @cleared.get(id.slug()).map(letters => replay(letters, clues)),
  }
}

pub fn Progress.has_solved(self, id: PuzzleId) -> Bool { @solved.has(id.slug()) }

pub fn Progress.solved_count(self, level: Level) -> Int {
  @solved.count(slug => PuzzleId.parse(slug)?.level == level)
}
