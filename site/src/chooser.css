.levels { gap: 0; padding: 3px; border: 0; border-radius: 2rem; background: rgb(0 0 0 / 26%); box-shadow: none }

.levels :global([role="tab"]) {
  flex: 1 1 auto;
  margin: 0;
  padding: 0.3rem clamp(0.4rem, 1.1vw, 0.9rem);
  border: 0;
  border-radius: 2rem;
  box-shadow: none;
  color: #d3dfd3;
}

.levels :global([aria-selected="true"]) { background: var(--brass); color: var(--ink) }

.heading { display: flex; align-items: center; gap: 0.4rem }
h2 { margin: 0; font: 700 clamp(1.25rem, 3vw, 1.6rem)/1.2 var(--font-heading); white-space: nowrap }
.done { display: flex; color: #8fdca0; font-size: 1.2rem }
.tally { flex: 1; padding-right: 0.3rem; color: #bfd0c3; text-align: right }
button { border-radius: 50%; background: rgb(0 0 0 / 24%) }
button:enabled:hover { background: rgb(255 255 255 / 12%) }
