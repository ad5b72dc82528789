// Makes puzzles. The same recipe and seed always give the same one, so links and saved games only
// need its number.
import random { Rng }
import ./clues { Clues }
import ./grid { Grid }
import ./objections { Skill }
import ./physics { Layout, Needle, poles }
import ./position { Position }
import ./puzzle { Puzzle }

pub data Recipe { size: Size, pairs: Size, skill: Skill, fewest_compasses: Int }

pub fn generate(recipe: Recipe, seed: Int) -> Puzzle {
  var rng = random.stream(seed, recipe.size)
  loop {
    layout = scatter_poles(recipe, edit rng) else continue
    if thin_out_compasses(layout, recipe, edit rng) is some(puzzle) { return puzzle }
  }
}

fn scatter_poles(recipe: Recipe, edit rng: Rng) -> Layout? {
  needles: Grid<Needle?> = Grid.filled(recipe.size, none)
  var position = Position(Clues { needles, pairs: recipe.pairs })
  for pole in poles {
    for _ in 0..recipe.pairs {
      cell = try rng.choice(needles.cells().filter(cell => position.is_open(cell)))
      position.set(cell, pole) catch _ { return none }
    }
  }

  position.layout
}

// Starts with a compass in every free cell, and takes away each one that the puzzle can do without.
fn thin_out_compasses(layout: Layout, recipe: Recipe, edit rng: Rng) -> Puzzle? {
  var compasses = layout.cells().filter(cell => layout.at(cell) == :blank)
  var puzzle = try Puzzle.solve(Clues(layout, compasses), recipe.skill)
  rng.shuffle(edit compasses)
  for cell in copy compasses {
    if compasses.size <= recipe.fewest_compasses { break }
    others = compasses.filter(other => other != cell)
    puzzle = Puzzle.solve(Clues(layout, others), recipe.skill) else continue
    compasses = others
  }

  puzzle
}
