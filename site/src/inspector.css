.inspector { grid-template-columns: 40% minmax(0, 1fr); gap: 0.6rem 1rem; align-items: start }
h3 { grid-column: 1 / -1 }
figure { margin: 0 }
figcaption { margin-top: 0.3rem; color: #6f6144; font-size: 0.75rem; text-align: center }
.sums { display: grid; gap: 0.7rem; font-size: 0.85rem }
h4 { margin-bottom: 0.15rem; font: 700 0.85rem/1.4 var(--font-sans) }
ul { margin: 0; padding: 0; list-style: none }
li { display: flex; justify-content: space-between; gap: 0.5rem; margin: 0 }
.north { color: #b33426 }
.south { color: var(--south) }
.total { border-top: 1px solid #b9aa86 }
.total.met b { color: var(--agrees) }

.invitation {
  display: flex;
  align-items: center;
  gap: 0.6rem;
  padding: 0.8rem 1rem;
  border: 1px dashed rgb(245 236 213 / 30%);
  border-radius: 8px;
  color: #bfd0c3;
  font-size: 0.9rem;
}

.totals { display: none; gap: 0.5rem; font-size: 0.85rem; white-space: nowrap }
.totals > * { display: flex; flex: 1; align-items: center; justify-content: center; gap: 0.3rem; margin: 0 }
.totals p { border-radius: 6px; background: var(--cream); color: var(--ink) }
.totals [role="img"] { display: flex; color: var(--north) }
.totals .met :is(b, [role="img"]) { color: var(--agrees) }
.prompt { color: #bfd0c3; font-size: min(0.85rem, 3.7vw) }

@media (max-width: 56rem) {
  /* Its height is fixed, so that the pieces don't move when a compass is selected. */
  .totals { display: flex; height: var(--totals-height); margin-top: var(--totals-gap) }
  .invitation { display: none }
}
