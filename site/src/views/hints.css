text { font: 700 22px var(--font-sans); text-anchor: middle }

.trail { fill: var(--ivory) }
.dotted { fill: none; stroke: var(--ivory); stroke-width: 4; stroke-dasharray: 0 9; stroke-linecap: round }
.aim { fill: none; stroke: white; stroke-width: 5 }

.offer { color: var(--gold); fill: currentColor }
.offer.poor { color: var(--faint) }

.offer circle {
  fill-opacity: 0.16;
  stroke: currentColor;
  stroke-width: 3.5;
  filter: drop-shadow(0 0 7px currentColor);
}

.offer.poor circle { stroke-width: 2; filter: none }
.offer text { fill: var(--ivory) }

.follow-up { fill: var(--sky) }
.follow-up circle { fill: #12313f; stroke: var(--sky); stroke-width: 2.5; stroke-dasharray: 7 5.56 }
.follow-up text { font: 700 28px var(--font-heading) }
.follow-up.shared circle { stroke-width: 2; stroke-dasharray: 5.5 3.92 }
.follow-up.shared text { font-size: 22px }

.countdown { color: var(--gold); fill: var(--night) }
.countdown.late { color: var(--faint) }
.halo { fill: none; stroke: currentColor; stroke-width: 3 }
.tag { fill: currentColor; stroke: var(--night); stroke-width: 2 }
.countdown text { font-size: 18px }
