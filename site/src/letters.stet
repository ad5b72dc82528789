// How a table is written in the save: a letter for each cell, in reading order. Old saves have to
// go on opening, so the letters can't change.
import ./clues { Clues }
import ./physics { Piece, Pole, poles }
import ./position { Position }

// An empty table has no letters, so that it's the same as one that was never played.
pub fn spell(position: Position) -> Text {
  if position == Position(position.clues) { return "" }
  position.layout.cells()
    .map(cell => Text(letter(position.mark(cell), position.note(cell))))
    .join("")
}

// The marks are replayed as moves, so even a damaged save can't break the rules.
pub fn replay(letters: Str, clues: Clues) -> Position {
  var position = Position(clues)
  for index, cell in clues.needles.cells() {
    found = letters.bytes.get(index)
    for pole in poles {
      if found == letter(none, pole)[0] { position.add_note(cell, pole) }
    }

    piece = Piece.all.first_where(it => found == letter(it, none)[0]) else continue
    position.set(cell, piece) catch _ { continue }
  }

  position
}

table letter(mark: Piece?, note: Pole?) -> Str {
  some(:blank) | _            => "x"
  some(:north) | _            => "N"
  some(:south) | _            => "S"
  none         | some(:north) => "n"
  none         | some(:south) => "s"
  none         | _            => "."
}
