// Where the player has got to at each level, and so which puzzle comes next. `recent` is the list
// that the save keeps: the slug of the puzzle that was last open at each level, with the latest of
// them last.
import ./catalog { Level, PuzzleId }

pub fn visit(edit recent: List<Text>, id: PuzzleId) {
  recent.retain(slug => PuzzleId.parse(slug)?.level != id.level)
  recent.push(id.slug())
}

pub fn with_visits(take recent: List<Text>, visits: [PuzzleId]) -> List<Text> {
  for id in visits { visit(edit recent, id) }
  recent
}

pub fn latest(recent: [Text]) -> PuzzleId {
  ids(recent).last() else PuzzleId { level: :lesson, number: 1 }
}

pub fn latest_at(recent: [Text], level: Level) -> PuzzleId {
  ids(recent).last_where(id => id.level == level) else PuzzleId { level, number: 1 }
}

// The end of one level leads to the player's place in the next.
pub fn after(recent: [Text], id: PuzzleId) -> PuzzleId? {
  id.next() else latest_at(recent, try Level.all.get(Int(id.level) + 1))
}

// The places that have been visited since the list was `earlier`.
pub fn visits_since(recent: [Text], earlier: [Text]) -> List<PuzzleId> {
  ids(recent)
    .filter(id => not earlier.has(id.slug()) or (id == latest(recent) and id != latest(earlier)))
}

pub fn ids(recent: [Text]) -> List<PuzzleId> { recent.filter_map(slug => PuzzleId.parse(slug)) }
