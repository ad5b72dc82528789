// Merges a tab's games into the save, after that tab's saves have failed or the save was damaged.
// There are three copies to compare: `stored` is what's in storage now, `seen` is what was there
// when the tab last looked, and `own` is what the tab wants to keep.
import ./places
import ./progress { Progress }

// What has become of the save that a tab saw.
pub type Fate =
  | kept   // The stored save grew out of it.
  | wiped  // The browser's data has been cleared, so the player doesn't want its games back.
  | lost   // It was damaged or overwritten, so the tab may have the only copy of its games.

pub fn fate_of(seen: Progress, stored: Progress) -> Fate {
  claim (result == :wiped) == (stored.origin is :empty(_) and stored.origin != seen.origin)
  claim if stored.origin is :damaged(_) and stored.origin != seen.origin { result == :lost }
  claim result != :kept or every slug in seen.solved { stored.solved.has(slug) }
  claim result != :kept or every slug, _ in seen.marks { stored.marks.has(slug) }

  if stored.origin != seen.origin and stored.origin != :unknown {
    return if stored.origin is :empty(_) { :wiped } else { :lost }
  }

  // No tab ever removes a puzzle or a win.
  wins = Set.of(stored.solved)
  has_all =
    seen.marks.all((slug, _) => stored.marks.has(slug)) and seen.solved.all(slug => wins.has(slug))
  if has_all { :kept } else { :lost }
}

// Adds `own` to the save. Where both have changed a puzzle, the save's marks win. Returns the
// puzzles whose unsaved marks gave way.
pub fn merge(edit stored: Progress, seen: Progress, own: Progress) -> List<Text> {
  spec before = old stored

  // Changes are counted from `seen` if the save grew out of that, and otherwise from nothing.
  spec has_grown = (before.origin == seen.origin or before.origin == :unknown)
    and (every slug, _ in seen.marks { before.marks.has(slug) })
    and (every slug in seen.solved { before.solved.has(slug) })
  spec start = if has_grown { seen } else { Progress {} }

  claim every slug: Text {
    stored.solved.has(slug) == (before.solved.has(slug) or own.solved.has(slug))
  }

  claim every slug: Text {
    if has_changed(before, start, slug) or not own.marks.has(slug) {
      stored.marks.get(slug) == before.marks.get(slug)
        and stored.cleared.get(slug) == before.cleared.get(slug)
    } else {
      stored.marks.get(slug) == own.marks.get(slug)
        and stored.cleared.get(slug) == own.cleared.get(slug)
    }
  }

  claim every slug: Text {
    result.has(slug) == (has_changed(own, start, slug) and not have_same_marks(stored, own, slug))
  }

  // Whatever the helpers say, no marks that another tab has saved are lost. This tab's only give
  // way to such marks, and never without a word.
  claim every slug, letters in before.marks {
    spec cleared = before.cleared.get(slug)
    (letters == (start.marks.get(slug) else "") and cleared == start.cleared.get(slug))
      or (stored.marks.get(slug) == letters and stored.cleared.get(slug) == cleared)
  }

  claim every slug, letters in own.marks {
    spec cleared = own.cleared.get(slug)
    spec is_kept = stored.marks.get(slug) == letters and stored.cleared.get(slug) == cleared
    spec is_new = letters != (start.marks.get(slug) else "") or cleared != start.cleared.get(slug)
    spec is_contested = before.marks.get(slug) != start.marks.get(slug)
      or before.cleared.get(slug) != start.cleared.get(slug)
    is_kept or (is_contested and result.has(slug) == is_new)
  }

  is_continued = fate_of(seen, stored) == :kept
  base = if is_continued { seen } else { Progress {} }
  merge_places(edit stored.recent, seen.recent, own.recent, is_continued)
  merge_wins(edit stored.solved, own.solved)

  var replaced = List<Text>()
  for slug, marks in own.marks {
    if not has_changed(stored, base, slug) {
      stored.set_marks(slug, marks, own.cleared.get(slug))
    } else if has_changed(own, base, slug) and not have_same_marks(stored, own, slug) {
      replaced.push(slug)
    }
  }

  replaced
}

fn merge_wins(edit stored: List<Text>, own: [Text]) {
  known = Set.of(stored)
  stored += own.filter(slug => not known.has(slug))
}

// The places that the tab saw are the earliest, then come the save's, and last the tab's visits
// since. A save that continues the one that the tab saw has the first two in order already.
fn merge_places(edit stored: List<Text>, seen: [Text], own: [Text], is_continued: Bool) {
  if not is_continued { stored = places.with_visits(seen, places.ids(stored)) }
  stored = places.with_visits(stored, places.visits_since(own, seen))
}

// A puzzle that's missing was lost along with the save, and not changed.
fn has_changed(later: Progress, base: Progress, slug: Str) -> Bool {
  later.marks.has(slug) and not have_same_marks(later, base, slug)
}

fn have_same_marks(one: Progress, other: Progress, slug: Str) -> Bool {
  (one.marks.get(slug) else "") == (other.marks.get(slug) else "")
    and one.cleared.get(slug) == other.cleared.get(slug)
}
