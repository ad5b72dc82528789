// What the browser remembers between visits. Puzzles are known by their slugs.
import json { Json }
import ./catalog { Level, PuzzleId }
import ./clues { Clues }
import ./physics { Piece }
import ./position { Position }

// What's kept of one puzzle. If its last move was a Clear, `cleared` has the marks from before it.
pub data Tabletop { position: Position, cleared: Position? = none }

pub data Progress {
  marks: Map<Text, Text> = Map(),
  cleared: Map<Text, Text> = Map(),
  solved: List<Text> = [],
  // The puzzle that was last open at each level, with the latest of them last.
  recent: List<Text> = [],
}

pub Progress is Json

pub fn Progress.visit(edit self, id: PuzzleId) {
  @recent.retain(slug => PuzzleId.parse(slug)?.level != id.level)
  @recent.push(id.slug())
}

// Records a move, unless the player made it without seeing the marks that are saved.
pub fn Progress.record(edit self, id: PuzzleId, seen: Tabletop, next: Tabletop) -> Bool {
  spec is_win = next.position.clues.is_solved_by(next.position.layout)
  claim if (old self).tabletop(id, seen.position.clues) returns saved { result == (saved == seen) }
  claim if not result { identical(self, old self) }
  claim if result { @cleared.has(id.slug()) == (next.cleared is not none) }
  claim every slug, letters in old @marks { slug == id.slug() or @marks.get(slug) == letters }
  claim every slug, letters in old @cleared { slug == id.slug() or @cleared.get(slug) == letters }
  claim every slug in old @solved { @solved.has(slug) }
  claim @has_solved(id) == (old @has_solved(id) or (result and is_win))

  if @tabletop(id, seen.position.clues) != seen { return false }
  @marks[id.slug()] = spell(next.position)
  if next.cleared is some(cleared) {
    @cleared[id.slug()] = spell(cleared)
  } else {
    _ = @cleared.swap_remove(id.slug())
  }

  if next.position.is_solved() and not @has_solved(id) { @solved.push(id.slug()) }
  true
}

pub fn Progress.tabletop(self, id: PuzzleId, clues: Clues) -> Tabletop {
  Tabletop {
    position: replay(@marks.get(id.slug()) else "", clues),
    cleared: @cleared.get(id.slug()).map(letters => replay(letters, clues)),
  }
}

fn spell(position: Position) -> Text {
  position.layout.cells().map(cell => Text(letter(position.mark(cell)))).join("")
}

// The marks are replayed as moves, so even a damaged save can't break the rules.
fn replay(letters: Str, clues: Clues) -> Position {
  var position = Position(clues)
  for index, cell in clues.needles.cells() {
    piece = Piece.all.first_where(it => letters.bytes.get(index) == letter(it)[0]) else continue
    position.set(cell, piece) catch _ { continue }
  }

  position
}

table letter(mark: Piece?) -> Str {
  none         => "."
  some(:blank) => "x"
  some(:north) => "N"
  some(:south) => "S"
}

pub fn Progress.has_solved(self, id: PuzzleId) -> Bool { @solved.has(id.slug()) }

pub fn Progress.solved_count(self, level: Level) -> Int {
  @solved.count(slug => PuzzleId.parse(slug)?.level == level)
}

pub fn Progress.latest(self) -> PuzzleId {
  @recent_ids().last() else PuzzleId { level: :lesson, number: 1 }
}

pub fn Progress.latest_at(self, level: Level) -> PuzzleId {
  @recent_ids().last_where(id => id.level == level) else PuzzleId { level, number: 1 }
}

fn Progress.recent_ids(self) -> List<PuzzleId> { @recent.filter_map(slug => PuzzleId.parse(slug)) }
