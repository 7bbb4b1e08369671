.place { fill: transparent; outline: none; pointer-events: fill }
.place:focus-visible { stroke: var(--ivory); stroke-width: 2 }
.gap { cursor: pointer }
