# Needles and Hidden Poles

A logic puzzle. Magnetic poles are hidden under a sheet of paper, and compasses lie on top. Work
out where the poles are, and iron filings fall to show their field. There are six lessons, and
then 999 puzzles at each of four levels, from 4 × 4 to 7 × 7.

It's written in Stet, whose pages are experimental. It has only been tried in Chromium.

    stet run --watch    # serves the page, and needs Node 22.15 or later
    stet test           # runs the tests
    stet prove          # proves the claims
    stet release        # writes the site to site/dist

## How to play

- Choose North, South or Blank, and select a cell. Select it again to take the mark back. Blanks
  are optional. A right click marks one, and dragging the mouse with Blank chosen marks several.
- Select a compass to see how your poles add up at its needle.
- Hint gives a nudge, then the whole argument, and then makes the move if you want it to.
- By keyboard, the arrows move, N, S and X mark, Backspace erases, H hints and Ctrl+Z undoes.

A finished table takes no more marks until you undo or clear it. The browser keeps your marks and
your wins, and the address is always a link to the puzzle.

## The rules

1. A table hides a known number of poles, half north and half south. Like poles never share a
   side, and no pole is under a compass. A mark that would break this is refused.
2. North pushes a needle's tip away and south pulls it, along their own row and column. Nothing
   blocks them. Strength falls by one with each cell. The brief doesn't say where it starts, so
   it's the table's width minus the distance, and every pole just reaches the far edge.
3. A needle shows the signs of its exact horizontal and vertical totals. If both are zero, it's
   balanced, and is drawn as a purple ring.
4. Each puzzle has exactly one solution, which can be found without guessing.
5. A hint names the force that nothing else could supply. If a mark is wrong, it says that first.

## What's proved

These hold for every call that returns. That the code never panics and always ends is only tested.

- No set of marks has like poles side by side, a pole under a compass, or too many poles. A move
  is refused just when it's on a compass or would break one of those, and it changes no other cell.
- Strength falls by one with each cell, only a needle's row and column matter, and its direction
  has the signs of the exact totals.
- A table counts as solved just when every pole is placed and every needle agrees.
- Every puzzle has exactly one solution. No step of the solver can rule out a real solution, and
  clues only become a puzzle once those steps have settled every cell.
- The mark that a hint suggests is right, and follows from the clues and your marks. A mark that
  it calls wrong is wrong.
- The forces that are listed for a needle add up to its total. The force that a needle is worked
  out to lack is just what would put it right.

## What's only tested

- That the generator finds a puzzle, of its level's size and with its number of poles.
- That there's always a hint, and that it names a force. Its argument that nothing else could
  supply that force is checked against every legal way to finish the line where it rests on one
  needle. Arguments from several needles or from counting are checked on examples.
- Everything that's drawn or worded: needles, the ring, the inspector, hints and filings.
- Clicks, drags, keys, undo, saving, two tabs at once, and the fit on a phone.

## The code

It's all in site/src.

| Part | Files |
|-|-|
| The rules | grid, physics, clues, position, forces |
| Solving | survey, reasoning, puzzle, hints, and the lemmas in proofs/ |
| The puzzles | generator, lessons, catalog |
| Words, filings and saves | wording, hint_text, field, progress |
| State and input | game, keys, sweep |
| Views | app, board, compass, token, tray, inspector, diagram, news, hint_card, filings, chooser, help |

A puzzle is generated from its number, so changing a recipe, the generator or what the solver can
deduce changes the puzzles that links and saved games refer to.

The page uses Stet's look, icons, dialog, tabs, toasts, tooltips, shortcuts and extra/undo. It
leaves extra/data_table, since the board isn't a list of records and a needle's forces are a sum of
a few lines, with nothing to sort or filter. It leaves widgets/list_keys, which moves along one
axis, where the board has two. It leaves widgets/menus, since the five levels fit in tabs.
