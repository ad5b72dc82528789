# Needles and Hidden Poles

A logic puzzle. Magnetic poles are hidden under a sheet of paper, and compasses lie on top. Work
out where the poles are, and iron filings fall to show their field. There are six lessons, and
then 999 puzzles at each of four levels, from 4 × 4 to 7 × 7.

It's written in Stet, whose pages are experimental. It has only been tried in Chromium.

    stet run --watch     # serves the page, and needs Node 22.15 or later
    stet test            # runs the tests
    stet test --scripts  # also opens every puzzle and follows its hints, in about a minute
    stet prove           # proves the claims
    stet release         # writes the site to site/dist

## How to play

- Choose North, South or Blank, and select a cell. Select it again to take the mark back. Blanks
  are optional. A right click marks one, and dragging the mouse with Blank chosen marks several.
  If a quick drag jumps along a row or a column, the cells between count as crossed. Any other jump
  marks only its ends, and so does a trip outside the table.
- Pencil turns North and South into Not north and Not south, which write a note: a small
  struck-through N or S. Pencil the same note again to take it back. A blank counts as both notes,
  so the second note makes a blank, and pencilling one on a blank leaves the other. A pole has to be
  taken back first. A drag adds the note to each cell that it crosses and that has no mark, as one
  move. Blank, right clicks and compasses ignore Pencil. It's off when the page loads, and stays as
  it is when you change puzzles.
- Rule out pencils all that the selected needle tells by itself (rule 8), as one move. If there's
  nothing new, or your marks and notes leave no way to satisfy it, it says so and changes nothing.
- Clear empties the table without asking. While it's a table's last move, Undo brings the marks
  back, even after a reload or a change of puzzle. No other move can be undone after those. A move
  that you've undone doesn't count as the last.
- Select a compass to see how your poles add up at its needle. On a phone, its two totals show
  between the table and the pieces, and the forces and the diagram are further down. The table
  shrinks to keep the totals, the pieces, Pencil and Rule out in view, but a window under 700 pixels
  high may still need scrolling.
- Hint gives a nudge, then the whole argument, and then makes the move if you want it to.
- On a phone (390 × 700), the page scrolls to show a hint's card along with the table, or at least
  from the row of the cell that it names. An argument that doesn't fit as well scrolls within the
  card, and says "More". While a card shows, toasts go below the table's cells.
- Once a hint has named a wrong mark or note, Put it right replaces that with what's really there
  (rule 9), whichever piece is chosen and even with Pencil on. That's what the third press of H
  does. The page then says what the cell holds, until the next move, hint or change of puzzle.
  Remove it only empties the cell.
- By keyboard, the arrows move, N, S and X mark, Backspace erases, P switches Pencil, R rules out,
  H hints and Ctrl+Z undoes. With Pencil on, N and S write notes. The arrows need the focus to be on
  the table, since they also scroll the page.

A finished table hides its notes, and takes no more marks or notes until you undo or clear it. The
address is always a link to the puzzle.

Each level keeps your place: the puzzle that was last open there, or else number 1. Its tab opens
that one. So does going on from the end of the level before, by Next puzzle or the winning card.
Opening a puzzle scrolls the page to its top, where the title and the advice are.

Notes count as marks for Undo, Redo and Clear, and in all of the next section.

## Saving

The browser keeps your marks and your wins. For as long as it can't, a warning shows under the
puzzle's advice, and on a phone the table shrinks to make room. Tabs share their marks, and a move
is refused if another tab has just changed that table.

Once there's room, a tab's next move or change of puzzle saves all that it couldn't, and keeps what
other tabs have saved meanwhile. If both changed a puzzle, and left it differently, the saved marks
win, and a toast names the puzzle until it's dismissed. Both tabs' wins are always kept.

If the save can't be read when the page opens, you start afresh, and the page says so until you
dismiss that or leave. A tab that was already open keeps its marks and wins, and saves them again
with its next move, or as soon as it hears that another tab has started afresh. All of its marks
then count as unsaved, and are merged as above. Clearing the browser's data empties an open tab,
unless its saves are failing. To tell the two apart, a save notes whether it was begun on nothing or
on damage.

## Known limits

- A browser that's killed can lose the last minute of moves and wins.
- If two tabs save within a few milliseconds of each other, one of those moves can be lost, with no
  warning. A win is saved again by the tab that made it.
- After a save is damaged, a tab may say that it's starting afresh, or that its marks were replaced,
  when nothing was lost.
- On a phone, the toast that says marks were replaced can cover buttons until it's dismissed.
- A double tap on Show me can also press the button that takes its place.
- With 24-pixel text in a window 390 wide, the Fiendish tab is cut off.
- In high contrast, a hint lights no needle or cell.
- The letter keys need a Latin keyboard layout.

## The rules

1. A table hides a known number of poles, half north and half south. Like poles never share a
   side, and no pole is under a compass. A mark that would break this is refused.
2. North pushes a needle's tip away and south pulls it, along their own row and column. Nothing
   blocks them. Strength falls by one with each cell. The brief doesn't say where it starts, so
   it's the table's width minus the distance, and every pole just reaches the far edge.
3. A needle shows the signs of its exact horizontal and vertical totals. If both are zero, it's
   balanced, and is drawn as a purple ring.
4. Each puzzle has exactly one solution, which can be found without guessing.
5. A hint names the force that nothing else could supply. If a mark is wrong, it says that first.
   Next comes the first note, in reading order, that rules out the pole that's really there. With no
   such note, the hint is what it would be without notes.
   A hinted pole supplies all of the force that its nudge asks for. If its needle takes more than
   one pole to put right, the nudge names no force. It says that the line takes at least two more
   poles, and names the lit needles. The argument that follows names the forces.
6. A numbered puzzle never changes, since links and saved games know it only by its number. So
   Gentle 664 stays the same table as Gentle 561, and some puzzles stay easy for their level: 48
   Tricky ones can be solved a needle at a time, and 194 Fiendish ones without counting.
7. A cell with no mark and no compass may hold one note. Notes never change a total, which marks are
   refused, or whether the table is solved. A mark replaces its cell's note, unless it's refused,
   and taking the mark back leaves the cell empty.
8. Rule out considers every way to finish the needle's row, and every way to finish its column, that
   keeps your marks and notes and gives that total the right sign. A way keeps rule 1 if none of its
   marks would be refused. Other needles' directions don't count, and nor does the solution. In each
   of the line's cells that has no mark, it rules out just the poles that no way puts there. It
   never places a pole, and if your marks and notes are right, so is all that it writes.
9. Put it right marks the named cell as the solution has it, in one ordinary move. It changes no
   other cell, unless rule 1 would refuse that pole. Then the same move takes back the like poles
   that share a side with it, or if there are none, the first wrong like pole in reading order.
   Those are always wrong. Their cells are left empty, and the page names them. So a right mark is
   never lost, and pressing H over and over ends in a win.

## What's proved

The proofs are about what the game works out, on any table up to 26 wide. They don't cover the page
around that. So it's only tested that a click or a key makes the right move, and that the words,
numbers and drawings show what was worked out.

Working out a hint, and Put it right, are proved to finish without crashing. Both check on every
call that the marks belong to the puzzle. The other rules are proved of any answer that's given, and
it's only tested that one always is.

**Needles and puzzles**

- A pole acts only along its row and column, and its strength falls by one with each cell. A needle
  shows the signs of its exact totals.
- A needle's list of forces has each pole in its row and column once, with the right force, and
  adds up to its totals.
- A needle agrees exactly when your poles give both of its totals the right signs. A table is solved
  exactly when every pole is placed and every needle agrees.
- Every puzzle has exactly one solution, which the hints' kinds of argument reach without guessing.
  How hard a puzzle is for its level isn't proved.

**Marks and notes**

- Your marks never have like poles side by side, a pole under a compass, or too many poles. A mark
  is refused exactly when it would break that or is on a compass, and the reason given is true. A
  mark changes no other cell.
- A cell has at most one note, and none if it has a mark or a compass. A mark replaces its cell's
  note, unless it's refused.
- Pencilling adds or takes back that one note, with a blank counted as both notes. It's refused on a
  pole, and in no other cell that's free of a compass. Notes never change a total, which marks are
  refused, or whether the table is solved.
- Rule out adds all that rule 8 calls for and nothing else, and takes nothing back. It gives up
  exactly when there's no way to finish the needle's row, or none to finish its column. If your
  marks and notes are right, it never gives up, and all that it writes is right.

**Hints**

- There's always a hint until the table is solved. It points to a wrong mark if there is one, or
  else to a wrong note. With neither, it suggests a step: the right mark for a cell that has none,
  which won't be refused.
- If a step's nudge asks for a force, the needle lacks that force, and the suggested pole supplies
  it. If it says that a line takes at least two more poles, the suggested pole is one, and the line
  hides another. The suggested one then acts on a needle there, but can't satisfy it alone. What the
  nudge for a blank asks is only tested.
- A step's argument tries each of the other two pieces in the cell, and names a force for at least
  one. With the piece that it's trying in that cell, these are true:
  - If it says that rule 1 forbids the piece, it does.
  - If it says that a needle would need a force, that's just what the needle would lack.
  - If it says that nothing else in a line could supply that, then no legal way to finish the line
    satisfies all the needles that it names.
  - If it counts poles, the number left is right. Each line that it lists needs at least the number
    given, none is listed twice, and together they need more than are left.
- Put it right marks its cell as the solution has it, loses no right mark, and adds no wrong one.
  Other cells change only if rule 1 would refuse the new pole. Then it takes back wrong poles of
  that kind, either those beside the cell or a single one elsewhere, and lists what it took.
- So following a hint always adds a right mark. It's only tested that H follows them to a win, and
  that one Undo takes each back.

**Saving**

These are about what a tab decides to save. It's only tested that marks are written and read back
unchanged, under the right puzzle's name, and that a tab knows what the save held when it last
looked. A killed browser or a second tab can still lose a save, as Saving says above.

- Saving a move keeps every win, and all that's saved for other puzzles, including the marks that a
  Clear took away. It adds a win for this puzzle only if the table is solved, and always does then.
- A move is refused exactly when the save has other marks for that puzzle than this tab had, or
  other cleared marks.
- When a tab saves what it couldn't before, the wins of both the tab and the save are kept, and no
  others are added. A puzzle that has changed in the save keeps its saved marks, and any other gets
  the tab's. The puzzles listed as replaced are exactly those whose unsaved marks were lost. If the
  tab takes the save for a new one, that holds with all the marks in both counted as changes.
- A tab whose saves are working decides to save its games again if a new save has been begun on
  damage, or if the save lacks one of its wins or puzzles. The exception is a new save that was begun
  on nothing, when it never does. It's only tested that a save notes rightly how it began, and that
  another tab's ordinary move isn't taken for a new save.

## What's only tested

On all 4,002 puzzles, as native code:

- Each one opens, has its level's size and number of poles, and has the same needles and solution
  as ever (test/every_puzzle.stet). A page test checks one of each level as JavaScript too.
- A hint's sentences are true (test/every_hint.stet). That follows the hints from an empty table and
  from two partly marked ones. A referee with its own physics reads each nudge and each argument,
  and tries every legal way to finish the lines that they name.

On examples or generated input:

- Which needles light up, and which hint is chosen of those that are true. That includes taking
  wrong notes in reading order, and giving the same hint with right notes as without them.
- Which wrong pole Put it right takes back when there's none left to place.
- Everything else that's drawn or worded: all nine kinds of needle, the notes, the inspector and
  the filings.
- Clicks, keys, the Pencil switch and its drags, the Rule out button, a hint's buttons, a finished
  table's lock, old and damaged saves, and the fit on a phone. That includes having a hint's cell,
  a new puzzle's advice and the warning of failed saves in view. An argument's "More" has only been
  checked by eye.
- Blank's drags, Undo after a Clear, your place at each level, and two tabs that play while storage
  fills and empties. Each of these is compared with a plain model.
- That no tab loses a win, or loses a mark without saying so, as three play on a save that's damaged
  at random.
- That the marks, the hint and the address belong to the open puzzle, that the marks are the ones
  last recorded, and that the hint isn't stale. Those are the `tested claim`s in game.stet, which
  page tests try after every event.
- That the rest of the code doesn't panic.

## The code

It's all in site/src, apart from the two scripts in test/ and their referee.

| Part | Files |
|-|-|
| The rules | grid, physics, clues, position, forces |
| Solving | survey, objections, reasoning, puzzle, dead_ends, hints, mending, ruling_out |
| What a hint must mean | ways, argument, and the lemmas in proofs/ |
| The puzzles | generator, lessons, catalog |
| Words, filings and saves | wording, hint_text, field, progress |
| State and input | game, keys, sweep |
| Views | app, board, compass, token, tray, inspector, diagram, news, hint_card, filings, chooser, help |

A puzzle is generated from its number, so changing a recipe, the generator or what the solver can
deduce changes the puzzles that links and saved games refer to. test/every_puzzle.stet fails if that
happens. Mend the change, and not its digests.

The page uses Stet's look, icons, dialog, tabs, toasts, tooltips, shortcuts and extra/undo. It
leaves extra/data_table, since the board isn't a list of records and a needle's forces are a sum of
a few lines, with nothing to sort or filter. It leaves widgets/list_keys, which moves along one
axis, where the board has two. It leaves widgets/menus, since the five levels fit in tabs. What Put
it right says isn't a toast, since one can't be withdrawn, and would be untrue of the next puzzle.
