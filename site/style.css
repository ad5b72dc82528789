@import "stet/look";

@palette { color: #d9ab52; gray: warm }

:root {
  --font-heading: "Iowan Old Style", "Palatino Linotype", Palatino, Georgia, "Liberation Serif", serif;
  --ink: #27231b;
  --cream: #f5ecd5;
  --brass: #e2bb68;
  --north: #c63d2f;
  --south: #2563ad;
  --agrees: #2c7a43;
  --hint: #12878a;
  --felt: #132e2a;

  /* Lengths that one style sheet lays out and another has to make room for. */
  --least-paper-margin: 1.1rem;
  --desk-gap: 0.7rem;
  --slip-gap: 0.5rem;
  --slip-heading-height: 1.5rem;
}

body {
  min-height: 100dvh;
  background: radial-gradient(ellipse at 38% 42%, #26544a, var(--felt) 75%) var(--felt);
  color: var(--cream);
}

.page {
  /* The board is as large as it can be while all of it is in the window. */
  --board-width: clamp(24rem, 100dvh - 7.5rem, 46rem);
  max-width: calc(var(--board-width) + 30rem);
  margin: 0 auto;
  padding: 0 1rem 1.5rem;
  background: none;
  color: inherit;
}

.masthead { display: flex; flex-wrap: wrap; align-items: center; gap: 0.25rem 1rem; padding: 1.1rem 0 }
.masthead h1 { flex: 1; margin: 0; color: var(--cream); font-size: clamp(1.35rem, 3vw, 1.9rem); white-space: nowrap }
.masthead .levels { width: 26rem }
.masthead em { color: var(--brass); font-weight: 400 }

.play {
  display: grid;
  grid-template: "tabletop brief" auto "tabletop desk" 1fr / minmax(0, 1fr) 26rem;
  gap: 0.9rem 2rem;
  align-items: start;
  padding: 0;
}

.tabletop { grid-area: tabletop }
.brief { grid-area: brief; display: grid; gap: 0.4rem }
.desk { grid-area: desk; display: grid; gap: var(--desk-gap) }
.goal { margin: 0; color: #d3dfd3; font-size: 0.95rem; line-height: 1.45 }
.goal b { color: var(--brass) }

/* A slip of paper, which the cards, the warnings and the inspector are all written on. */
.slip {
  display: grid;
  gap: var(--slip-gap);
  padding: 0.85rem 1rem 1rem;
  border-radius: 6px;
  background: var(--cream);
  box-shadow: 0 8px 20px rgb(0 0 0 / 30%);
  color: var(--ink);
  font-size: 0.92rem;
  line-height: 1.4;
}

.slip > * { margin: 0 }
.slip h3 { font: 700 1.25rem/var(--slip-heading-height) var(--font-heading) }

.toast { border: 0; background: var(--brass); color: var(--ink) }
.toast button { color: inherit }

/* Only the newest toast shows, since a pile of them would reach the table. */
.toast ~ .toast { display: none }

@media (max-width: 56rem) {
  .page { --page-width: 36rem; --page-padding: 0.6rem; max-width: var(--page-width); padding-inline: var(--page-padding) }
  .masthead { padding: 0.5rem 0 0.75rem }
  .masthead .levels { width: 100% }
  .play { grid-template: "brief" "tabletop" "desk" / minmax(0, 1fr); row-gap: var(--play-gap) }

  /* These set the heights of what's under the table. Change one here, and the table and a hint's
     argument (hint_card.css) make room for it. */
  .play {
    --play-gap: 0.45rem;
    --totals-gap: 0.55rem;
    --totals-height: 1.6rem;
    --tray-height: 3.8rem;
    --under-table: calc(var(--totals-gap) + var(--totals-height) + var(--play-gap) + var(--tray-height));
  }

  /* What's above the table is as tall as its text, so these are only measurements, taken on a touch
     screen that's 390 pixels wide. If a test in phone.tests fails after a change there, measure
     again. */
  .play {
    --masthead-room: 7.75rem;
    --brief-room: 7.3rem; /* The title, and three lines of advice. */
    --lesson-room: 0rem;
    --unreadable-room: 0rem;
    --unsaved-room: 0rem;
    --above-table: calc(
      var(--masthead-room) + var(--brief-room) + var(--lesson-room) + var(--unreadable-room) + var(--unsaved-room)
      + var(--play-gap)
    );
  }

  .play.lesson { --lesson-room: 3rem } /* Two more lines of advice. */
  .unreadable ~ .play { --unreadable-room: 4rem }
  .play:has(.unsaved) { --unsaved-room: 3rem }

  /* The table shrinks to keep the pieces in view, but only while its cells still fit a finger. Each
     cell keeps a least width, and an equal share of a bonus, so a small table's cells stay larger.
     That comes to 34 pixels at 7 × 7, and 49 at 3 × 3. */
  .play {
    --least-cell: 1.45rem;
    --cells-bonus: 4.8rem;
    --room-below-pieces: 0.6rem;
    --least-paper: calc(2 * var(--least-paper-margin) + var(--size) * var(--least-cell) + var(--cells-bonus));
    --fitting-paper: calc(100svh - var(--above-table) - var(--under-table) - var(--room-below-pieces));
    --widest-paper: calc(min(100vw, var(--page-width)) - 2 * var(--page-padding));
    --paper-width: min(var(--widest-paper), max(var(--fitting-paper), var(--least-paper)));
  }

  /* Under both warnings, the largest table only fits with cells of 27 pixels. */
  .unreadable ~ .play:has(.unsaved) { --cells-bonus: 1.8rem }

  .tabletop .paper { max-width: var(--paper-width); margin-inline: auto }

  /* There's always room for the longest list of forces, since a page that got shorter would scroll. */
  .forces { min-height: 29rem }

  /* The pieces are at the bottom of a narrow window. */
  .toasts { --toasts-inset: 0.5rem 1rem auto auto }

  /* A card scrolls the table to the top of the window, so toasts then go just below its cells. */
  @supports (top: anchor(bottom)) {
    .cells { anchor-name: --cells }
    .page:has(.hint, .mend) .toasts { position-anchor: --cells; --toasts-inset: calc(anchor(bottom) + 0.2rem) 1rem auto auto }
  }
}
