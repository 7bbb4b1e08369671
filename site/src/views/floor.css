svg {
  display: block;
  width: 100%;
  height: 100%;
  user-select: none;
  touch-action: manipulation;
  -webkit-tap-highlight-color: transparent;
}

.zoom { transition: scale calc(var(--turn) * 2.5) var(--sway) }
.spoke { stroke: var(--gold); stroke-opacity: 0.3; stroke-width: 1.5 }
