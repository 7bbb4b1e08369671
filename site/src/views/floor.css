svg {
  display: block;
  width: 100%;
  height: 100%;
  overflow: visible;
  pointer-events: none;
  user-select: none;
  touch-action: manipulation;
  -webkit-tap-highlight-color: transparent;
}

/* A high-contrast theme replaces the page's dark sky, and leaves the drawing's colors alone. */
.night { fill: none }

@media (forced-colors: active) {
  .night { fill: #2e1630 }
}

.zoom { transition: scale calc(var(--turn) * 2.5) var(--sway) }
.spoke { stroke: var(--gold); stroke-opacity: 0.3; stroke-width: 1.5 }
.ground { transition: opacity var(--turn) }
.foreseen { opacity: 0.45 }

/* These wait for the rings to arrive. */
.late-light { animation: light-up calc(var(--turn) / 2) calc(var(--turn) * 0.7) backwards }
.flash { opacity: 0; animation: flash calc(var(--turn) * 1.8) calc(var(--turn) * 0.8) }

@keyframes light-up {
  from { opacity: 0 }
}

@keyframes flash {
  20%, 60% { opacity: 1 }
}
