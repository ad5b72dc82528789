.opener:hover { background: rgb(255 255 255 / 12%) }
.help { width: 56rem; max-width: calc(100vw - 1.5rem); background: var(--cream); color: var(--ink); font-size: 0.92rem; line-height: 1.4 }
header { display: flex; align-items: center; justify-content: space-between; gap: 0.5rem }
h2, h3, p { margin: 0; color: inherit }
h2 { font: 700 1.6rem var(--font-heading) }
h3 { font: 700 1.2rem var(--font-heading) }
.pages { display: grid; grid-template-columns: repeat(auto-fit, minmax(min(18rem, 100%), 1fr)); gap: 1.2rem 2.5rem }
.pages > div { display: grid; gap: 0.65rem; align-content: start }
.keys { grid-column: 1 / -1 }
.keys :global(dl) { display: block; columns: 18rem; column-gap: 2.5rem }
.falloff { display: grid; grid-template-columns: repeat(5, minmax(0, 4rem)); text-align: center }
.falloff > div { padding: 0.2rem; box-shadow: inset 0 0 0 0.5px #b9aa86 }
.legend { display: grid; grid-template-columns: 3.4rem 1fr; gap: 0.75rem; align-items: center }
