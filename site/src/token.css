.token { display: block; width: 100%; height: auto; stroke-linecap: round; stroke-linejoin: round }
.token-north, .not-north { color: var(--north) }
.token-south, .not-south { color: var(--south) }
.shadow { fill: rgb(30 15 0 / 22%) }
.edge { fill: color-mix(in srgb, currentColor 62%, black) }
.face { fill: currentColor }
.bevel { fill: rgb(255 255 255 / 8%); stroke: rgb(255 255 255 / 28%); stroke-width: 1.5 }
.letter { fill: none; stroke: white; stroke-width: 6 }
.cross { fill: none; stroke: currentColor; stroke-width: 4; opacity: 0.6 }
.note { display: block; fill: none; stroke: currentColor; stroke-width: 4.5; stroke-linecap: round; stroke-linejoin: round }
.strike { stroke: var(--ink); stroke-width: 3 }

@media (prefers-reduced-motion: no-preference) {
  .token { animation: land 0.16s ease-out }
}

@keyframes land {
  from { scale: 1.25; opacity: 0.3 }
}
