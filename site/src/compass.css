.compass { display: block; width: 100%; height: auto; overflow: visible }
.shadow { fill: rgb(50 30 5 / 30%) }
.dial { fill: #fffcf2; stroke: #7d5a1e; transition: fill 0.3s }
.tick { stroke: #a8987a; stroke-width: 1.5 }
.tip { fill: #1b2730 }
.glint { fill: #42545f }
.tail { fill: #c2c2ba }
.balanced { fill: #6c47a3 }
.balanced .ring { fill: none; stroke: #6c47a3; stroke-width: 4.5 }
.agrees .dial { fill: #e6f4dd }
.seal circle { fill: var(--agrees); stroke: #fffcf2; stroke-width: 1.5 }
.seal path { fill: none; stroke: white; stroke-width: 2.5; stroke-linecap: round; stroke-linejoin: round }
.pip { fill: #ea7413; stroke: #fffcf2; stroke-width: 1.5; stroke-linejoin: round }

@media (prefers-reduced-motion: no-preference) {
  .swing { animation: settle var(--settle-time, 1.2s) ease-in-out }
}

@keyframes settle {
  0% { rotate: -80deg }
  25% { rotate: 38deg }
  48% { rotate: -17deg }
  68% { rotate: 7deg }
  85% { rotate: -2deg }
}
