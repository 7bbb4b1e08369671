.place { fill: transparent; outline: none }
.place:focus-visible { stroke: var(--ivory); stroke-width: 2 }
.gap { cursor: pointer }
