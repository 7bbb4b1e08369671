.mat { fill: #3d1426; stroke: var(--gold); stroke-opacity: 0.6 }
.petal { fill: #e8892b }
.petal:nth-of-type(even) { fill: #c23a6b }
.bowl { fill: #a5431c; stroke: #5a1f10 }
.oil { fill: #5f240f; stroke: #e9a04c; stroke-width: 2 }
.trim { fill: none; stroke: #ffe7ae; stroke-width: 2.5; stroke-dasharray: 0 6.5; stroke-linecap: round }

@media (prefers-reduced-motion: no-preference) {
  .flame { animation: flicker 2.3s ease-in-out infinite }
}

@keyframes flicker {
  25% { transform: skewX(4deg) scaleY(1.06) }
  55% { transform: skewX(-3deg) scaleY(0.95) }
  80% { transform: skewX(2deg) scaleY(1.03) }
}
