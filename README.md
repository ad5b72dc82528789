# Needles and Hidden Poles

This page is a logic puzzle. Magnetic poles are hidden under a sheet of paper, and compasses lie on
top. You work out where the poles are from the way that the needles point, and iron filings then
fall to show their field. There are six lessons, and then 999 puzzles at each of four levels, from
4 × 4 to 7 × 7.

## Running it

The page is written in Stet, and has no server. Run the first of these commands, and open the
address that it prints.

    stet run --watch     # serves the page, and needs Node 22.15 or later
    stet test            # runs the tests
    stet test --scripts  # also opens every puzzle and follows its hints
    stet prove           # proves the claims
    stet release         # writes the site to site/dist

## An example: Lesson 1

A first visit opens Lesson 1, which hides one north pole and one south pole. North pushes needles
away, and south pulls them closer. The arrows here are its four needles.

       A  B  C
    1  ←  .  →
    2  .  .  .
    3  →  .  ←

1. Select the compass at A1. The page says "The needle at A1 points left" and "Row 1 must turn it
   left". B1 is the only free cell in that row, and a pole there would have to push.
2. Choose North, and select B1. Row 1's total is now "2 left ✓", and both of the top compasses get a
   green tick.
3. Press Hint. It says "The needle at A3 needs a force of at least 1 to the right. What could supply
   it?" Press Show me, and it answers "B3 must be a south pole".
4. Choose South, and select B3. The filings fall, and the page says "Every needle agrees".

The finished table looks like this. A test in site/src/app.tests takes the same steps.

       A  B  C
    1  ←  N  →
    2  .  .  .
    3  →  S  ←

## The rules

### The puzzle

1. A table hides a known number of poles, half north and half south. Like poles never share a side,
   and no pole is under a compass. A mark that would break this is refused.
2. North pushes a needle's tip away and south pulls it, along their own row and column. Nothing
   blocks them. A pole's strength is the table's width minus the distance. (SPEC.md doesn't say
   where it starts, and this way every pole just reaches the far edge.)
3. A needle shows the signs of its exact horizontal and vertical totals. If both are zero, it's
   balanced, and is drawn as a purple ring.
4. Each puzzle has exactly one solution, which can be found without guessing. The table is solved
   when every pole is placed and every needle agrees, so blanks are optional.
5. A numbered puzzle never changes, since links and saved games know it only by its number.

### Marks and notes

6. Choose North, South or Blank, and select a cell to mark it. Select it again to take the mark
   back. A right click marks a blank. Selecting a compass shows how your poles add up at its needle.
7. Pencil turns North and South into Not north and Not south, which write a note: a small
   struck-through N or S. Pencilling the same note again takes it back. Blank, right clicks and
   compasses ignore Pencil. It's off when the page loads, and stays as it is when you change
   puzzles.
8. A cell with no mark and no compass may hold one note, so a pole has to be taken back first. A
   blank counts as both notes: the second note makes a blank, and pencilling one on a blank leaves
   the other. A mark replaces its cell's note, unless it's refused, and taking the mark back leaves
   the cell empty. Notes never change a total, which marks are refused, or whether the table is
   solved. For Undo, Redo, Clear and saving, they count as marks.
9. Dragging the mouse with Blank or a note chosen writes it in each unmarked cell that you cross, as
   one move. If a quick drag jumps along a row or a column, the cells between count as crossed. Any
   other jump counts only its ends, and so does a trip outside the table.
10. Clear empties the table without asking. While it's a table's last move, Undo brings the marks
    back, even after a reload or a change of puzzle. No other move can be undone after those. A move
    that you've undone doesn't count as the last.
11. A finished table hides its notes, and takes no more marks or notes until you undo or clear it.
12. By keyboard, N, S and X mark or pencil, Backspace erases, P switches Pencil, R rules out, H
    hints and Ctrl+Z undoes. The arrows move between cells while the focus is on the table.

### Getting help

13. Rule out pencils all that the selected needle tells by itself, as one move. It considers every
    way to finish the needle's row, and every way to finish its column, that keeps your marks and
    notes, gives that total the right sign, and has no mark that would be refused. In each unmarked
    cell of those lines, it rules out just the poles that no way puts there. It never places a pole,
    and it ignores the other needles and the solution. If there's nothing new, or no way to satisfy
    the needle, it says so and changes nothing.
14. Hint gives a nudge, then the whole argument, and then makes the move if you want it to. Each
    press of H goes one stage further. If a mark is wrong, the hint says that first. Next comes the
    first note, in reading order, that rules out the pole that's really there. Otherwise it ignores
    your notes, and names the force that nothing else could supply.
15. A hinted pole supplies all of the force that its nudge asks for. If its needle takes more than
    one pole to put right, the nudge says instead that the line takes at least two more poles, and
    names the lit needles. The argument then names the forces.
16. Once a hint has named a wrong mark or note, Remove it empties that cell. Put it right, which is
    the third press of H, marks the cell as the solution has it, in one ordinary move, whatever
    piece or note is chosen. If rule 1 would refuse that pole, the move also takes back the like
    poles beside it, or if there are none, the first wrong like pole in reading order, and leaves
    their cells empty. It changes no other cell. The page says what the cell holds and what was
    taken back, until the next move, hint or change of puzzle.

### Your place and your saved games

17. The address is always a link to the puzzle. Each level keeps your place, which is the puzzle
    that was last open there, or else number 1. The level's tab opens that one, and so does going on
    from the end of the level before.
18. The browser keeps your marks and wins, and its tabs share them. A move is refused if another tab
    has just changed that table.
19. A warning shows under the puzzle's advice for as long as saves fail. Once there's room, the next
    move or change of puzzle saves all that was waiting, and keeps what other tabs have saved. If
    two tabs left a puzzle differently, the saved marks win, and a toast names the puzzle until it's
    dismissed. Both tabs' wins are always kept.
20. If the save can't be read when the page opens, you start afresh, and the page says so until you
    dismiss that or leave. A tab that was already open keeps its games, and saves them again with
    its next move, or as soon as another tab starts afresh. All of its marks then count as waiting,
    as in rule 19. Clearing the browser's data empties an open tab, unless its saves are failing.

### What stays in view

21. A puzzle opens with its title and advice in view.
22. On a phone (390 × 700), the table shrinks to keep a selected needle's totals, the pieces,
    Pencil, Rule out and any warning in view. The needle's forces and their diagram are further
    down.
23. On a phone, a hint's card comes into view along with the cell that it names, and toasts keep
    below the cells while it shows. An argument that doesn't fit scrolls in its card, and says
    "More".

## Known limits

- Stet's pages are experimental, and this one has only been tried in Chromium.
- Because of rule 5, Gentle 664 stays the same table as Gentle 561, and some puzzles stay easy for
  their level. There are 48 Tricky ones that can be solved a needle at a time, and 194 Fiendish ones
  that need no counting.
- A browser that's killed can lose the last minute of moves and wins.
- If two tabs save within a few milliseconds of each other, one of those moves can be lost, with no
  warning. A win is saved again by the tab that made it.
- After a save is damaged, a tab may say that it's starting afresh, or that its marks were replaced,
  when nothing was lost.
- On a phone, the toast that says marks were replaced can cover buttons until it's dismissed.
- A window under 700 pixels high may need scrolling to reach the pieces.
- With 24-pixel text in a window 390 wide, the Fiendish tab is cut off.
- A double tap on Show me can also press the button that takes its place.
- In high contrast, a hint lights no needle or cell.
- The letter keys need a Latin keyboard layout.

## What's proved

The proofs cover what the game works out, on any table up to 26 wide, and not the page around that.
Working out a hint and Put it right are proved to finish without crashing, and both check on every
call that the marks belong to the puzzle. The rest is proved of any answer that's given.

- **Needles and puzzles.** The forces and needles follow rules 2 and 3, and a needle's list of
  forces has each of its poles once and adds up to its totals. A needle agrees exactly when your
  poles give both totals the right signs, and a table is solved exactly when rule 4 says. Every
  puzzle has one solution, which the hints' kinds of argument reach without guessing.
- **Marks and notes.** Your marks never break rule 1. A mark is refused exactly when it would, or is
  on a compass, and the reason given is true. A mark or a note changes only its own cell, and notes
  follow rule 8, apart from its last sentence.
- **Rule out** adds all that rule 13 calls for and nothing else, and takes nothing back. It gives up
  exactly when the row or the column can't be finished. If your marks and notes are right, it never
  gives up, and all that it writes is right.
- **Hints.** There's always one until the table is solved. It points to a wrong mark if there is
  one, then to a wrong note, and otherwise to the right mark for an open cell, which won't be
  refused. If a nudge asks for a force, the needle lacks it and the hinted pole supplies it. If it
  says that a line takes two more poles, the hinted pole is one, and isn't enough alone. An argument
  tries both of the other pieces and names a force for at least one. What it says of forbidden
  pieces, missing forces, lines that can't supply them and counts of poles is true.
- **Put it right** marks its cell as the solution has it, loses no right mark, and adds no wrong
  one. It takes back only wrong like poles, only when rule 1 needs that, and lists them. So
  following any hint adds a right mark.
- **Saving a move** keeps every win and all that's saved for other puzzles, and adds a win exactly
  when the table is solved. It's refused exactly when the save has other marks for that puzzle, or
  other cleared marks, than the tab had.
- **Merging saves,** for rules 19 and 20, keeps the wins of both sides and adds none. A puzzle that
  has changed in the save keeps its saved marks, and any other gets the tab's. The puzzles that are
  listed as replaced are exactly those whose unsaved marks were lost. A tab takes its games for lost
  if the save lacks one of its wins or puzzles, or says that it was begun afresh on damage, but
  never if it says that the data was cleared. All marks on both sides then count as changes.

## What's only tested

Two scripts try all 4,002 puzzles as native code. test/every_puzzle.stet checks that each one opens,
with the same size, needles and solution as ever, and a page test checks one of each level as
JavaScript. test/every_hint.stet follows each puzzle's hints from three starts, while a referee with
its own physics checks that every sentence is true.

The rest is tested on examples or on generated input:

- Each click, key and drag makes the right move, and the words, numbers and drawings show what was
  worked out. Blank's drags, Undo after a Clear and your place at each level are compared with plain
  models.
- The right hint is chosen of those that are true, right notes don't change it, a blank's nudge is
  true, and the right needles light up. Put it right picks the first wrong pole when it has to pick.
  Pressing H over and over ends in a win, and one Undo takes each of those moves back.
- Marks are written and read back unchanged, under the right puzzle's name, and old saves open. A
  tab knows what the save held when it last looked, tells damage from cleared data and from an
  ordinary move, and saves lost games again. Two tabs play against a model as storage fills and
  empties, and three play on a save that's damaged at random.
- Rules 21 to 23 are tested in Chromium, except for "More", which has only been checked by eye.
- The marks, the hint and the address belong to the open puzzle, the marks are those last recorded,
  and the hint isn't stale. Page tests try these `tested claim`s after every event.
- The rest of the code always answers, and doesn't panic.

Nothing proves how hard a puzzle is for its level.

## The code

The code is in site/src. A view's styles are in the .css file of the same name, and site/style.css
has the page's layout and what the views share.

| Part | Files |
|-|-|
| The rules | grid, physics, clues, position, forces |
| Solving | survey, objections, reasoning, puzzle, dead_ends, hints, mending, ruling_out |
| What a hint must mean | ways, argument, and the lemmas in proofs/ |
| The puzzles | generator, lessons, catalog |
| Words and filings | wording, hint_text, field |
| What's saved | progress, letters, places, merging |
| State | game (the open puzzle), moves, hinting, saving (the browser's storage) |
| Input | keys, sweep |
| Views | app, board, compass, token, tray, inspector, diagram, news, hint_card, filings, chooser, help |
| Tests that span several files | pencil, clear, put_right, two_tabs, full_storage, damage, phone |
| What the tests share | player (steps on the page), sketches, brute_force (a slow solver) |

Other tests are in the .tests file beside their code, and the two scripts and their referee are in
test/.

A puzzle is generated from its number, so a change to a recipe, the generator or what the solver can
deduce would break rule 5. test/every_puzzle.stet fails if that happens. Mend the change, and not
its digests.

The page uses Stet's look, icons, dialog, tabs, toasts, tooltips, shortcuts and extra/undo. It
leaves extra/data_table, since the board isn't a list of records and a needle's forces have nothing
to sort or filter. It leaves widgets/list_keys, which moves along one axis, where the board has two.
It leaves widgets/menus, since the five levels fit in tabs. What Put it right says isn't a toast,
since one can't be withdrawn, and would be untrue of the next puzzle.
