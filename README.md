# Needles and Hidden Poles

A logic puzzle. Magnetic poles are hidden under a sheet of paper, and compasses lie on top. Work
out where the poles are, and iron filings fall to show their field. There are six lessons, and
then 999 puzzles at each of four levels, from 4 × 4 to 7 × 7.

It's written in Stet, whose pages are experimental. It has only been tried in Chromium.

    stet run --watch     # serves the page, and needs Node 22.15 or later
    stet test            # runs the tests
    stet test --scripts  # also opens every puzzle and follows its hints, in about a minute
    stet prove           # proves the claims
    stet release         # writes the site to site/dist

## A question for the owner

What should Put it right do when other wrong poles leave no room for the right one? In Lesson 1,
with south on B1 and north on B3, the only north pole is in use. Rule 1 outranks the ticket, and a
refusal would leave H stuck for ever. So it takes back the wrong poles that are in the way, and says
so (rule 9), although the ticket has it touch just one mistake. It could instead only remove the
named mark, which would leave that mistake unmended.

## How to play

- Choose North, South or Blank, and select a cell. Select it again to take the mark back. Blanks
  are optional. A right click marks one, and dragging the mouse with Blank chosen marks several.
  If a quick drag jumps along a row or a column, the cells between count as crossed. Any other jump
  marks only its ends, and so does a trip outside the table.
- Pencil turns North and South into Not north and Not south, which write a note: a small
  struck-through N or S. Pencil the same note again to take it back. A blank counts as both notes,
  so the second note makes a blank, and pencilling one on a blank leaves the other. A pole has to be
  taken back first. A drag adds the note to each cell that it crosses and that has no mark, as one
  move. Blank, right clicks and compasses ignore Pencil. It's off when the page loads, and stays as
  it is when you change puzzles.
- Rule out pencils all that the selected needle tells by itself (rule 8), as one move. If there's
  nothing new, or your marks and notes leave no way to satisfy it, it says so and changes nothing.
- Clear empties the table without asking. While it's a table's last move, Undo brings the marks
  back, even after a reload or a change of puzzle. No other move can be undone after those. A move
  that you've undone doesn't count as the last.
- Select a compass to see how your poles add up at its needle. On a phone, its two totals show
  between the table and the pieces, and the forces and the diagram are further down. The table
  shrinks to keep the totals, the pieces, Pencil and Rule out in view, but a window under 700 pixels
  high may still need scrolling.
- Hint gives a nudge, then the whole argument, and then makes the move if you want it to.
- Once a hint has named a wrong mark or note, Put it right replaces that with what's really there
  (rule 9), whichever piece is chosen and even with Pencil on. That's what the third press of H
  does. The page then says what the cell holds, until the next move, hint or change of puzzle.
  Remove it only empties the cell.
- By keyboard, the arrows move, N, S and X mark, Backspace erases, P switches Pencil, R rules out,
  H hints and Ctrl+Z undoes. With Pencil on, N and S write notes. The arrows need the focus to be on
  the table, since they also scroll the page.

A finished table hides its notes, and takes no more marks or notes until you undo or clear it. The
address is always a link to the puzzle.

Notes count as marks for Undo, Redo and Clear, and in all of the next section.

## Saving

The browser keeps your marks and your wins, and the page says so for as long as it can't. Tabs share
their marks, and a move is refused if another tab has just changed that table.

Once there's room, a tab's next move or change of puzzle saves all that it couldn't, and keeps what
other tabs have saved meanwhile. If both changed a puzzle, and left it differently, the saved marks
win, and a toast names the puzzle until it's dismissed. Both tabs' wins are always kept.

If the save can't be read when the page opens, you start afresh, and the page says so until you
dismiss that or leave. A tab that was already open just writes its own copy with its next move.

The save is one value in the browser's storage, which sets two limits:

- A browser that's killed can lose the last minute of moves and wins.
- If two tabs save within a few milliseconds of each other, one of those saves can be lost, with no
  warning.

## The rules

1. A table hides a known number of poles, half north and half south. Like poles never share a
   side, and no pole is under a compass. A mark that would break this is refused.
2. North pushes a needle's tip away and south pulls it, along their own row and column. Nothing
   blocks them. Strength falls by one with each cell. The brief doesn't say where it starts, so
   it's the table's width minus the distance, and every pole just reaches the far edge.
3. A needle shows the signs of its exact horizontal and vertical totals. If both are zero, it's
   balanced, and is drawn as a purple ring.
4. Each puzzle has exactly one solution, which can be found without guessing.
5. A hint names the force that nothing else could supply. If a mark is wrong, it says that first.
   Next comes the first note, in reading order, that rules out the pole that's really there. With no
   such note, the hint is what it would be without notes.
   A hinted pole supplies all of the force that its nudge asks for. If its needle takes more than
   one pole to put right, the nudge names no force. It says that the line takes at least two more
   poles, and names the lit needles. The argument that follows names the forces.
6. A numbered puzzle never changes, since links and saved games know it only by its number. So
   Gentle 664 stays the same table as Gentle 561, and some puzzles stay easy for their level: 48
   Tricky ones can be solved a needle at a time, and 194 Fiendish ones without counting.
7. A cell with no mark and no compass may hold one note. Notes never change a total, which marks are
   refused, or whether the table is solved. A mark replaces its cell's note, unless it's refused,
   and taking the mark back leaves the cell empty.
8. Rule out considers every way to finish the needle's row, and every way to finish its column, that
   keeps your marks and notes and gives that total the right sign. A way keeps rule 1 if none of its
   marks would be refused. Other needles' directions don't count, and nor does the solution. In each
   of the line's cells that has no mark, it rules out just the poles that no way puts there. It
   never places a pole, and if your marks and notes are right, so is all that it writes.
9. Put it right marks the named cell as the solution has it, in one ordinary move. It changes no
   other cell, unless rule 1 would refuse that pole. Then the same move takes back the like poles
   that share a side with it, or if there are none, the first wrong like pole in reading order.
   Those are always wrong. Their cells are left empty, and the page names them. So a right mark is
   never lost, and pressing H over and over ends in a win.

## What's proved

Working out a hint, or how to put its mistake right, never panics, and always ends. The other claims
hold for every call that returns. They cover tables up to 26 wide, and they stop at values: none is
about a sentence or a drawing. Those about hints take the marks to be for the same puzzle, which is
checked on every call.

- No set of marks has like poles side by side, a pole under a compass, or too many poles. A mark
  is refused just when it's on a compass or would break one of those, and it changes no other cell.
  The reason for a refusal is true.
- No cell has two notes, or a note with a mark or a compass. A mark replaces its cell's note, and a
  refused one leaves it. Pencilling adds or takes back just that note, with a blank counted as both,
  and is refused just on a pole. It moves no pole, and only the poles decide the totals, which marks
  are refused, and whether the table is solved.
- Rule out finds no way just when the needle's row or column has none. Otherwise it adds all that
  rule 8 calls for and nothing else, and takes nothing back. If your marks and notes are right,
  there's always a way, and all that it writes is right.
- Strength falls by one with each cell, only a needle's row and column matter, and its direction
  has the signs of the exact totals.
- A needle agrees just when your poles give both of its totals the right signs. A table counts as
  solved just when every pole is placed and every needle agrees.
- Every puzzle has exactly one solution. No step of the solver can rule out a real solution, and
  clues only become a puzzle once those steps have settled every cell.
- Whatever you've marked, there's a hint unless the table is solved. If any mark is wrong, the hint
  points to one that is. Failing that, if any note is wrong, it points to one that is. Otherwise it
  suggests a mark for an open cell, which is right, follows from the clues and your marks, and won't
  be refused.
- Whatever else is marked, Put it right leaves its cell as the solution has it. It loses no right
  mark, and adds no wrong one. If rule 1 allows the new mark, no other cell changes. Otherwise it
  only takes back wrong poles of that kind, which are all beside the cell or else just one, and it
  lists just those. So each hint that's followed adds a right mark. That H does follow them, up to
  a win, and that one Undo takes the move back, are only tested.
- If a nudge asks for a force, that's just what the needle lacks, and the suggested pole supplies
  it. If it says that a line takes two more poles, the suggested one is in that line, it acts on a
  needle there but alone leaves it wrong, and the line does hide another that you haven't marked.
- A hint argues against both of the other pieces, and names a force for at least one. Each force
  that its argument names is just what that needle would lack.
- If it says that nothing else in a line could supply a force, then no legal way to finish that line
  satisfies the needles that it names, whether there's one or several.
- If it counts poles, the number left is right, no line is counted twice, each line does need at
  least the number given, and together they need more than are left.
- A needle's list of forces has each pole in its row and column once, with that pole's own force,
  and adds up to its total. The force that a needle is worked out to lack is just what would put it
  right.
- Recording a move changes no other puzzle's marks, cleared or not, and loses no win. It makes its
  puzzle a win just if the table is solved. It's refused just when the marks or the Clear that are
  read from the save aren't those that this tab had. Writing the marks and reading them back is
  only tested.
- Merging a tab's unsaved progress with the save keeps just the wins of both. A puzzle that has
  changed in the save keeps its saved marks, and any other gets the tab's. A puzzle is listed as
  replaced just when unsaved marks there gave way. Knowing what the save held before, writing the
  result and telling the player are only tested.

## What's only tested

On all 4,002 puzzles, as native code:

- Each one opens, has its level's size and number of poles, and has the same needles and solution
  as ever (test/every_puzzle.stet). A page test checks one of each level as JavaScript too.
- A hint's sentences are true (test/every_hint.stet). That follows the hints from an empty table and
  from two partly marked ones. A referee with its own physics reads each nudge and each argument,
  and tries every legal way to finish the lines that they name.

On examples or generated input:

- Which needles light up, and which hint is chosen of those that are true. That includes taking
  wrong notes in reading order, and giving the same hint with right notes as without them.
- Which wrong pole Put it right takes back when there's none left to place.
- Everything else that's drawn or worded: all nine kinds of needle, the notes, the inspector and
  the filings.
- Clicks, keys, the Pencil switch and its drags, the Rule out button, a hint's buttons, a finished
  table's lock, old and damaged saves, and the fit on a phone.
- Blank's drags, Undo after a Clear, and two tabs that play while storage fills and empties. Each of
  these is compared with a plain model.
- That the marks, the hint and the address belong to the open puzzle, that the marks are the ones
  last recorded, and that the hint isn't stale. Those are the `tested claim`s in game.stet, which
  page tests try after every event.
- That the rest of the code doesn't panic.

## The code

It's all in site/src, apart from the two scripts in test/ and their referee.

| Part | Files |
|-|-|
| The rules | grid, physics, clues, position, forces |
| Solving | survey, objections, reasoning, puzzle, dead_ends, hints, mending, ruling_out |
| What a hint must mean | ways, argument, and the lemmas in proofs/ |
| The puzzles | generator, lessons, catalog |
| Words, filings and saves | wording, hint_text, field, progress |
| State and input | game, keys, sweep |
| Views | app, board, compass, token, tray, inspector, diagram, news, hint_card, filings, chooser, help |

A puzzle is generated from its number, so changing a recipe, the generator or what the solver can
deduce changes the puzzles that links and saved games refer to. test/every_puzzle.stet fails if that
happens. Mend the change, and not its digests.

The page uses Stet's look, icons, dialog, tabs, toasts, tooltips, shortcuts and extra/undo. It
leaves extra/data_table, since the board isn't a list of records and a needle's forces are a sum of
a few lines, with nothing to sort or filter. It leaves widgets/list_keys, which moves along one
axis, where the board has two. It leaves widgets/menus, since the five levels fit in tabs. What Put
it right says isn't a toast, since one can't be withdrawn, and would be untrue of the next puzzle.
