@import "stet/look";

@palette { color: #d9ab52; gray: warm }

:root {
  --font-heading: "Iowan Old Style", "Palatino Linotype", Palatino, Georgia, "Liberation Serif", serif;
  --ink: #27231b;
  --cream: #f5ecd5;
  --brass: #e2bb68;
  --north: #c63d2f;
  --south: #2563ad;
  --agrees: #2c7a43;
  --hint: #12878a;
  --felt: #132e2a;
}

body {
  min-height: 100dvh;
  background: radial-gradient(ellipse at 38% 42%, #26544a, var(--felt) 75%) var(--felt);
  color: var(--cream);
}

.page {
  /* The board is as large as it can be while all of it is in the window. */
  --board-width: clamp(24rem, 100dvh - 7.5rem, 46rem);
  max-width: calc(var(--board-width) + 30rem);
  margin: 0 auto;
  padding: 0 1rem 1.5rem;
  background: none;
  color: inherit;
}

.masthead { display: flex; flex-wrap: wrap; align-items: center; gap: 0.25rem 1rem; padding: 1.1rem 0 }
.masthead h1 { flex: 1; margin: 0; color: var(--cream); font-size: clamp(1.35rem, 3vw, 1.9rem); white-space: nowrap }
.masthead .levels { width: 26rem }
.masthead em { color: var(--brass); font-weight: 400 }

.play {
  display: grid;
  grid-template: "tabletop brief" auto "tabletop desk" 1fr / minmax(0, 1fr) 26rem;
  gap: 0.9rem 2rem;
  align-items: start;
  padding: 0;
}

.tabletop { grid-area: tabletop }
.brief { grid-area: brief; display: grid; gap: 0.4rem }
.desk { grid-area: desk; display: grid; gap: 0.7rem }
.goal { margin: 0; color: #d3dfd3; font-size: 0.95rem; line-height: 1.45 }
.goal b { color: var(--brass) }

/* A slip of paper, which the cards, the warnings and the inspector are all written on. */
.note {
  display: grid;
  gap: 0.5rem;
  padding: 0.85rem 1rem 1rem;
  border-radius: 6px;
  background: var(--cream);
  box-shadow: 0 8px 20px rgb(0 0 0 / 30%);
  color: var(--ink);
  font-size: 0.92rem;
  line-height: 1.4;
}

.note > * { margin: 0 }
.note h3 { font: 700 1.25rem/1.2 var(--font-heading) }

.toast { border: 0; background: var(--brass); color: var(--ink) }
.toast button { color: inherit }

/* Only the newest toast shows, since a pile of them would reach the table. */
.toast ~ .toast { display: none }

@media (max-width: 56rem) {
  .page { max-width: 36rem; padding-inline: 0.6rem }
  .masthead { padding: 0.5rem 0 0.75rem }
  .masthead .levels { width: 100% }
  .play { grid-template: "brief" "tabletop" "desk" / minmax(0, 1fr); row-gap: 0.45rem }

  /* The table shrinks to keep its totals and the pieces in view, while its cells still fit a finger. */
  .play {
    --rest-of-page: calc(22.5rem + var(--advice, 0rem) + var(--notice, 0rem) + var(--unsaved, 0rem));
    --paper-width: min(min(100vw, 36rem) - 1.2rem, max(100svh - var(--rest-of-page), var(--least, 7rem) + var(--size) * 1.45rem));
  }

  .play.lesson { --advice: 3rem }
  .unreadable ~ .play { --notice: 4rem }
  .play:has(.unsaved) { --unsaved: 3rem }
  .tabletop .paper { max-width: var(--paper-width); margin-inline: auto }

  /* Under both notices, the largest table's cells have to be smaller than that. */
  .unreadable ~ .play:has(.unsaved) { --least: 4rem }

  /* There's always room for the longest list of forces, since a page that got shorter would scroll. */
  .forces { min-height: 29rem }

  /* The pieces are at the bottom of a narrow window. */
  .toasts { --toasts-inset: 0.5rem 1rem auto auto }

  /* A card scrolls the table to the top of the window, so toasts then go just below its cells. */
  @supports (top: anchor(bottom)) {
    .cells { anchor-name: --cells }
    .page:has(.hint, .mend) .toasts { position-anchor: --cells; --toasts-inset: calc(anchor(bottom) + 0.2rem) 1rem auto auto }
  }
}
