.hint, .mend { border-left: 6px solid var(--hint) }
.argument { display: flex; flex-direction: column; gap: inherit }
.argument p { margin: 0 }

/* The height that Stet's look gives a button. */
.argument { --button-height: 2rem }

@media (pointer: coarse) {
  .argument { --button-height: 2.75rem }
}

@media (max-width: 56rem) {
  /* It gets what's left of the window after the table from its cell's row down, all that's between
     the table and the card, and the rest of the card. The lengths come from style.css and news.css. */
  .argument {
    --cell-width: calc((var(--paper-width) - 2 * var(--least-paper-margin)) / var(--size));
    --table-in-view: calc(var(--paper-width) - var(--row) * var(--cell-width));

    /* The row of Hint, Undo, Redo and Clear has a gap on each side. */
    --above-card: calc(var(--under-table) + var(--button-height) + 2 * var(--desk-gap));

    /* Only the gap under the heading counts, since the margin below takes back most of the other. */
    --rest-of-card: calc(2 * var(--card-padding) + var(--slip-heading-height) + var(--slip-gap) + var(--button-height));
    --least-height: 4rem;
    max-height: max(
      100svh - var(--table-in-view) - var(--above-card) - var(--rest-of-card) - var(--room-below-card),
      var(--least-height)
    );
    margin: 0 -0.75rem -0.4rem 0;
    padding-right: 0.75rem;
    overflow-y: auto;
  }

  /* A phone hides its scroll bars. So a label sticks to the bottom, until the argument's end brings
     a strip of blank paper over it. */
  .argument::before, .argument::after { flex: 0 0 1.1rem; order: 1; background: var(--cream) }

  .argument::before {
    content: "More ↓" / "";
    position: sticky;
    bottom: 0;
    margin-top: -0.5rem;
    color: var(--hint);
    font: 700 0.85rem/1.1rem var(--font-sans);
    text-align: center;
  }

  .argument::after { content: ""; position: relative; margin-top: -1.6rem }
}
