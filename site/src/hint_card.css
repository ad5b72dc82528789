.hint, .mend { border-left: 6px solid var(--hint) }
.argument { display: flex; flex-direction: column; gap: inherit }
.argument p { margin: 0 }

@media (pointer: coarse) {
  .argument { --button-height: 2.75rem }
}

@media (max-width: 56rem) {
  /* It gets what's left of the window after the table from its cell's row down, the pieces, the
     card's heading, and two rows of buttons. */
  .argument {
    --table-in-view: calc(var(--paper-width) - var(--row) * (var(--paper-width) - 2.2rem) / var(--size));
    max-height: max(100svh - var(--table-in-view) - 11.3rem - 2 * var(--button-height, 2rem), 4rem);
    margin: 0 -0.75rem -0.4rem 0;
    padding-right: 0.75rem;
    overflow-y: auto;
  }

  /* A phone hides its scroll bars. So a label sticks to the bottom, until the argument's end brings
     a strip of blank paper over it. */
  .argument::before, .argument::after { flex: 0 0 1.1rem; order: 1; background: var(--cream) }

  .argument::before {
    content: "More ↓" / "";
    position: sticky;
    bottom: 0;
    margin-top: -0.5rem;
    color: var(--hint);
    font: 700 0.85rem/1.1rem var(--font-sans);
    text-align: center;
  }

  .argument::after { content: ""; position: relative; margin-top: -1.6rem }
}
