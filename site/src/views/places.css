.place { fill: transparent }
.gap { cursor: pointer }
