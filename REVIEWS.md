# Reviews

## 2027-01-08, at 395c668

One bug, which needs a damaged save and two tabs. None in the puzzles, the hints or the moves.

### What I tried

All on the built site in Chromium, unless it says otherwise.

- Opened all 4,002 puzzles, and solved each from its needles with a solver of my own. Each has one
  solution, and the only repeat is the one in rule 6. That rule's 48 and 194 are right (counted
  natively, by the project's solver). The slowest puzzle took 1.6 s to open, on a busy machine.
- Played 1,259 of them, at every level, from random marks and notes to a win by H, with Undo and
  Redo. Some 15,000 hinted moves, 2,200 of them Put it right, and 2,500 uses of Rule out with that
  needle's totals, all matched my own model of the rules. I didn't recheck the hints' sentences.
- Quick clicks, a drag out of the window, keys with modifiers and behind How to play, odd links,
  Back, and Undo of a Clear after a change of puzzle and a reload.
- Two tabs with storage really full and then freed, a frozen tab, and a save that's wiped, cut short
  or denied.
- A hint's buttons at seven window sizes from 320 × 568 up, six of them by touch.

### Bugs

1. **A second tab that opens on a damaged save wipes the first tab's good copy of every game.**
   - Input: win Lesson 1, go on to Lesson 2, and put north on B1. Leave that tab open, and cut the
     save short, as by `localStorage.needles = localStorage.needles.slice(0, -5)`. Open
     `?puzzle=gentle-1` in a second tab. Back in the first, put a blank on A2, and reload.
   - Right answer: `oNo x.. o..`, and "1 solved at this level". README.md says that when a page
     opens on a save that can't be read, "a tab that was already open just writes its own copy with
     its next move". Without the second tab, that's what happens.
   - What it did: as soon as the second tab opened, the first one's table emptied and its count fell
     to "0 solved at this level". After the move and the reload it had `o.o x.. o..`, and no win.
     Only the second tab said that it was starting afresh, and the first said nothing.

### For the owner to decide

The first two are gaps that README.md names.

- **A killed browser loses recent play, with no warning.** I won Lesson 1 and killed Chromium 2 s
  later, and both the marks and the win were gone. Killed after 70 s, it kept them.
- **Two tabs that save at the same instant lose one move, with no warning,** even in different
  puzzles. That happened in 10 tries of 10, and in none with the moves 20 ms apart. One player is
  unlikely to meet it.
- **A double tap on Show me gives the answer away,** since Put it right appears under the finger.
  In Lesson 4 at 390 × 700, with south on B1, it ended at "B1 is a north pole.", with no chance to
  choose Remove it. Undo takes back the mark, but the player has seen it.
- **On a phone, the lasting warning that moves aren't being saved is out of sight.** In Fiendish at
  390 × 700, with storage full, it starts 56 pixels below the window. A first notice does show, but
  it covers the pieces, and once it's dismissed nothing in view says that later moves will be lost.

## 2027-01-08, a second look, at 82c823c

No new bug. The code hasn't changed since the review above, so its bug and its questions stand.

### What I tried

All on the built site in Chromium, in places that the review above left.

- Read some 25,000 hints off the page, in 677 puzzles, from empty and partly marked tables. A referee
  of my own checked the forces, counts and lit needles, and tried every way to finish the lines that
  they name. All were true. Of a blank's nudge, it checked only the needles that are named.
- Selected some 7,000 compasses among random poles. The strengths, forces, totals, the dot and its
  green, the needle, the orange pointer and the tick all matched my own physics.
- Made 4,800 random clicks, right clicks, drags, keys, Undos, Redos, Clears and reloads, with and
  without Pencil. The table always matched a model written from README.md.
- Played two tabs with storage a few bytes from full. In 23 runs of 60 steps, each table was saved
  or warned of, and every win was kept. Three of 38 hurried runs lost a win or a mark, while my
  script was writing megabytes to fill the storage. Replayed with a wait for both tabs to see the
  same storage, they lost nothing, so I take that for the race that README.md names.
- A save with all 3,996 numbered puzzles (a move takes about 0.1 s), saves that are JSON of the wrong
  shape, and Back to a cached page after another tab has played.
- Keys after the focused button has gone or been disabled, Caps Lock, Enter held down, a Russian
  keyboard, an Arabic locale, high contrast, large text, and windows from 320 to 2,560 pixels wide.

### For the owner to decide

- **Going on from the last lesson loses your place in Gentle.** Open Gentle 250, choose Learn, and
  press Next puzzle past Lesson 6. The Gentle tab now opens Gentle 1, and Back doesn't help. Marks
  and wins are kept, but nothing says where you were, and getting there takes 249 presses or an
  edited address.
- **On a phone, a hint can scroll its own cell out of sight.** At 390 × 700, Gentle 1's "A1 must be a
  south pole" shows with row 1 and the column letters above the window. That hid the cell in 8 of
  97 hints, and in none at 390 × 844.
- **On a phone, the next puzzle opens where the page was scrolled.** At 390 × 700, win Lesson 1 by
  hints, and tap On to Lesson 2. Its title and all of its advice are above the window. Win without
  hints, and that button is below the window instead.
- **In high contrast, a hint lights nothing.** With forced colors, neither its needles nor its cell
  are marked, although the card still names them.
- **The letter keys do nothing on a Russian keyboard.** The S key, which types ы there, marked
  nothing. Ctrl+Z works.
- **Large text overflows a phone.** With the browser's font at 24 pixels and a window 390 wide, the
  Fiendish tab and Next puzzle are cut off at the right edge.
