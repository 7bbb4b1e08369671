.rim { animation: unfold calc(var(--turn) * 2.5) var(--sway) }

.marigolds { fill: none; stroke: #e8892b; stroke-width: 7; stroke-dasharray: 0 1; stroke-linecap: round }
.marigolds.small { stroke: #c23a6b; stroke-width: 4; stroke-dashoffset: 0.5 }

.little-lamp > * { transition: all var(--turn) var(--turn) }
.little-lamp circle { fill: var(--dusk); stroke: var(--edge) }
.bowl { fill: #7b5560 }
.flame { fill: #fff0b8; scale: 0 }

.lit circle { fill: #6b2a1c; stroke: var(--gold); filter: drop-shadow(0 0 6px #ffb02e) }
.lit .bowl { fill: #f09a3c }
.lit .flame { scale: 1 }
