.filings { position: absolute; inset: 0; width: 100%; height: 100%; overflow: visible; pointer-events: none }

path {
  fill: none;
  stroke: hsl(215 10% calc(12% + var(--pinch) * 3%));
  stroke-width: calc(var(--size) * (0.0026px - var(--pinch) * 0.00016px));
  stroke-linecap: round;
}

@media (prefers-reduced-motion: no-preference) {
  path { animation: fall 0.5s calc(var(--pinch) * 0.2s) ease-out backwards; transform-origin: center }
}

@keyframes fall {
  from { opacity: 0; scale: 1.05; rotate: 1deg }
}
