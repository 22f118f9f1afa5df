.home { fill: none; stroke: #e9b877; stroke-width: 2; stroke-dasharray: 4 4.4 }
.open-hole { fill: #2c2a18; stroke: var(--lantern); stroke-width: 3 }
