.kit { display: grid; gap: 0.5rem }
.tray, .pencil-case { display: grid; grid-auto-flow: column; grid-auto-columns: minmax(0, 1fr); gap: inherit }

/* Its height is fixed, so that nothing moves when Pencil renames the pieces. */
.tray { grid-auto-rows: 4.1rem }

.tool, .pencil-case > * {
  display: flex;
  align-items: center;
  justify-content: center;
  gap: 0.25rem;
  padding: 0.45rem 0.55rem 0.45rem 0.2rem;
  border-radius: 12px;
  background: rgb(0 0 0 / 24%);
  color: var(--cream);
  line-height: 1.25;
  white-space: nowrap;
  transition: background-color 0.15s, color 0.15s;
}

.pencil-case > * { gap: 0.5rem; min-height: 2.5rem; padding: 0 }
.tool:hover, .pencil:hover, .rule-out:enabled:hover { background: rgb(255 255 255 / 10%) }
.tool[aria-pressed="true"] { background: var(--cream); color: var(--ink); box-shadow: 0 0 0 2px var(--brass) }
.tool small { display: block; color: inherit; opacity: 0.8 }
.pencil { cursor: pointer; user-select: none; -webkit-user-select: none; -webkit-tap-highlight-color: transparent }
.rule-out:disabled { opacity: 0.5 }
.sample { flex: 0 1 3.2rem; min-width: 0 }

/* A note is shown on a scrap of paper, which takes just the room of a pole. */
.sample :global(.note) { width: 70%; margin: 15%; border-radius: 12%; background: var(--cream) }

.actions { display: grid; grid-template-columns: repeat(4, minmax(0, 1fr)); gap: 0.25rem }
.actions button { padding-inline: 0 }
.actions button:is(:enabled:hover, [aria-expanded="true"]) { background: rgb(255 255 255 / 12%) }

/* A narrow window has no height to spare, so the pencil shares a row with the pieces. */
@media (max-width: 56rem) {
  .kit { grid-template-columns: minmax(0, 9fr) minmax(0, 5fr); gap: 0.3rem }
  .tray { grid-auto-rows: var(--tray-height) }

  .tool, .pencil-case > * {
    display: grid;
    grid-template: 1.75rem auto / auto;
    place-content: center;
    place-items: center;
    gap: 0;
    padding: 0;
    font-size: clamp(0.7rem, 3.5vw, 0.85rem);
    line-height: 1.15;
    text-align: center;
  }

  .tool small { font-size: 0.9em }
  .sample { flex: none; width: 1.75rem }
  .rule-out :global(svg) { font-size: 1.25rem }
}
