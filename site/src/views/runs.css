.beam { stroke: #ffd77a66; stroke-width: 84; stroke-linecap: round }
