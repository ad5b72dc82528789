// Opens every puzzle that the page offers, and checks that it's the one that it has always been.
import codec
import parallel
import sha256
import /site/src/catalog { Level, PuzzleId }
import /site/src/grid { Cell }
import /site/src/puzzle { Puzzle }

// Links and saved games name a puzzle by its number alone. So if a digest no longer matches, mend
// the change that did it, and leave the digest as it is.
table published_digest(level: Level) -> Str {
  :lesson   => "f3c43cc87eac957fbc0bae2c70f2301a1d2f55c3c4683f9e5165b001926f360c"
  :gentle   => "dc8d74849af260b38cf9598c833e5194c9be43bfa5d05d13776c0277f5fa96f6"
  :steady   => "c9240eb6e8dfa974340ac7e7a6573ed34657337634d1ec90d5a10bddf746ea55"
  :tricky   => "b9db7367a0d378c89149737f28b40d5104cb5444bc43113d9384cfd023dc6396"
  :fiendish => "839afbd73b22c6e66e407a2eb570f45ac64e12067f6ec9f4f38c56f8a67d8a8d"
}

// A table's width, and how many poles of each kind it hides. Each lesson has its own.
table shape(level: Level) -> (Int, Int)? {
  :lesson   => none
  :gentle   => (4, 2)
  :steady   => (5, 3)
  :tricky   => (6, 4)
  :fiendish => (7, 5)
}

fn main() -> u8 {
  faults = Level.all.flat_map(faults_at)
  for fault in faults { Console.print(fault) }

  if faults.is_empty() { 0 } else { 1 }
}

fn faults_at(level: Level) -> List<Text> {
  ids = List.filled_by(level.puzzle_count(), index => PuzzleId { level, number: index + 1 })
  var faults = List<Text>(), listing = ""
  for index, puzzle in parallel.map(ids, id => id.puzzle()) {
    slug = ids[index].slug()
    if PuzzleId.parse(slug) != ids[index] { faults.push("A link to {slug} doesn't open it.") }
    if shape(level) is some((width, pairs)) and not has_shape(puzzle, width, pairs) {
      faults.push("{slug} doesn't have its level's size and poles.")
    }

    cells = puzzle.solution.cells().map(cell => describe(puzzle, cell))
    listing.add("{slug} {cells.join(" ")}\n")
  }

  digest = codec.hex(sha256.sha256(listing))
  if digest != published_digest(level) {
    faults.push("The {level.name} puzzles have changed. Their digest is now {digest}.")
  }

  faults
}

fn has_shape(puzzle: Puzzle, width: Int, pairs: Int) -> Bool {
  (puzzle.clues.size(), puzzle.clues.pairs) == (width, pairs)
    and puzzle.solution.count(:north) == pairs
    and puzzle.solution.count(:south) == pairs
}

fn describe(puzzle: Puzzle, cell: Cell) -> Text {
  needle = puzzle.clues.needles.at(cell) else return puzzle.solution.at(cell).name
  "{needle.across},{needle.down}"
}
