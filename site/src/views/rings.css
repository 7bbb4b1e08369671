.band { fill: none }
.band, .dancers { animation: unfold calc(var(--turn) * 1.5) var(--sway) }
.cloth { stroke: #a12c4a4d }
.backward .cloth { stroke: #3d3a9c4d }
.hem { stroke: var(--gold); stroke-opacity: 0.4; stroke-width: 1 }

.turning { transition: rotate var(--turn) var(--sway) }
.hollow { fill: #0e081c66; stroke: #fdf3dc4d; vector-effect: non-scaling-stroke }

.footprints {
  fill: none;
  stroke: var(--gold);
  stroke-opacity: 0.55;
  stroke-width: 2.2;
  stroke-linecap: round;
  stroke-linejoin: round;
}

.leaving { animation: bow-out calc(var(--turn) * 1.2) var(--turn) ease-in-out forwards }

@keyframes bow-out {
  45% { scale: 1.15 }
  to { scale: 0 }
}

/* With no animation, a run stands in line until the beat is over. */
@media (prefers-reduced-motion: reduce) {
  .leaving { animation: none; filter: drop-shadow(0 0 10px var(--gold)) }
}
