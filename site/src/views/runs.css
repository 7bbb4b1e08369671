.beam { stroke: #ffd77a66; stroke-width: 84; stroke-linecap: round }

.spark { fill: #ffc94d; opacity: 0; animation: scatter calc(var(--turn) * 1.1) calc(var(--turn) * 1.6) ease-out }
g:nth-child(odd) > .spark { fill: #ff7fa8 }

.points {
  fill: #ffe7ae;
  stroke: var(--night);
  stroke-width: 10;
  stroke-linejoin: round;
  paint-order: stroke;
  font: 700 64px var(--font-heading);
  text-anchor: middle;
  animation: rise calc(var(--turn) * 1.5) var(--turn) ease-out backwards;
}

@keyframes scatter {
  from { opacity: 1 }
  60% { opacity: 1 }
  to { translate: 0 -85px }
}

@keyframes rise {
  from { opacity: 0; scale: 0.5; translate: 0 50px }
  35% { opacity: 1; scale: 1 }
}
