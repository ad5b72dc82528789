.paper {
  --margin: clamp(var(--least-paper-margin), 3.2vw, 1.9rem);
  display: grid;
  grid-template: var(--margin) auto / var(--margin) minmax(0, 1fr);
  padding: 0 var(--margin) var(--margin) 0;
  border-radius: 6px;
  background: radial-gradient(circle at 35% 25%, #faf3e0, #ecdfc0);
  box-shadow: 0 2px 0 #b9a982, 0 4px 0 #8d7f5f, 0 22px 44px rgb(0 0 0 / 45%);
  color: var(--ink);
  user-select: none;
  -webkit-user-select: none;
}

.labels { display: flex; align-items: center; justify-content: space-around; color: #6f6144; font: 600 0.85rem var(--font-heading) }
.labels-down { grid-area: 1 / 2 }
.labels-across { grid-area: 2 / 1; flex-direction: column }

.cells {
  position: relative;
  container-type: inline-size;
  display: grid;
  grid-area: 2 / 2;
  grid-template-columns: repeat(var(--size), minmax(0, 1fr));
  outline: 2px solid #8b7b58;
}

.cell {
  position: relative;
  display: block;
  aspect-ratio: 1;
  min-height: 0;
  padding: 4%;
  border-radius: 0;
  box-shadow: inset 0 0 0 0.5px #b9aa86;
  touch-action: manipulation;
  transition: background-color 0.15s;
}

.cell:has(.strength) { background-color: rgb(236 184 70 / 27%) }
.cell.inspected { background-color: rgb(236 184 70 / 62%) }
.cell.cited { background-color: rgb(20 150 150 / 32%) }
.cell.hinted { background-color: rgb(20 150 150 / 14%); box-shadow: inset 0 0 0 4px var(--hint) }
.cell.refused { background-color: rgb(198 61 47 / 40%) }
.cell:focus-visible { z-index: 1; outline: 3px solid var(--ink); outline-offset: -1px }

.strength {
  position: absolute;
  inset: 3% auto auto 3%;
  padding: 0.15em 0.35em;
  border-radius: 1em;
  color: #73520f;
  font: 700 clamp(0.7rem, 3cqw, 1.1rem)/1 var(--font-sans);
}

.strength.acting { background: var(--ink); color: white }

/* A note keeps to the corner that's farthest from the strength. */
.cell :global(.note) { position: absolute; inset: auto 3% 3% auto; width: 56%; height: 56% }

.preview { display: none; opacity: 0.22; pointer-events: none }

@media (hover: hover) {
  .cells:not(.solved) .cell:hover { background-image: linear-gradient(rgb(140 105 40 / 10%) 0 0) }
  .cell:hover .preview { display: block }
}

/* On a finished table, everything else makes room for the filings. */
.cell > :global(svg) { transition: scale 0.9s, opacity 0.9s }
.solved .cell { box-shadow: inset 0 0 0 0.5px rgb(185 170 134 / 40%) }
.solved .cell > :global(svg) { scale: 0.58 }
.solved .cell > :global(.token-blank) { opacity: 0 }
.solved .cell > :global(.token) { filter: drop-shadow(0 0 3cqw currentColor) }

/* Needles settle at slightly different rates, as real ones would. */
.cell:nth-of-type(3n) { --settle-time: 1.45s }
.cell:nth-of-type(4n + 1) { --settle-time: 1s }
