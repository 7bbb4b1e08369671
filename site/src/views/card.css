svg { display: block; min-width: 0; max-width: 100%; width: var(--card-size); height: var(--card-size) }

.flames { fill: #c2500a }
.lotuses { fill: #b81f6b }
.leaves { fill: #1d7549 }
.moons { fill: #3551b5 }

.shadow { fill: #0007 }
.paper { fill: var(--ivory) }

.beads {
  fill: none;
  stroke: #ffe7ae;
  stroke-width: 2.2;
  stroke-dasharray: 0 1;
  stroke-linecap: round;
}

text { font: 700 35px var(--font-heading); font-variant-numeric: lining-nums; text-anchor: middle }
