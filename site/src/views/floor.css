svg {
  display: block;
  width: 100%;
  height: 100%;
  overflow: visible;
  pointer-events: none;
  user-select: none;
  touch-action: manipulation;
  -webkit-tap-highlight-color: transparent;
}

.zoom { transition: scale calc(var(--turn) * 2.5) var(--sway) }
.spoke { stroke: var(--gold); stroke-opacity: 0.3; stroke-width: 1.5 }
.flash { opacity: 0; animation: flash calc(var(--turn) * 1.8) calc(var(--turn) * 0.8) }

@keyframes flash {
  20%, 60% { opacity: 1 }
}
