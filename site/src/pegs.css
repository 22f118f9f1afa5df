.shadow { fill: #0a141880 }
.wood { fill: #e9b877; stroke: #5c3517; stroke-width: 3 }
.grain { fill: none; stroke: #b47c3e; stroke-width: 1 }
text { fill: #40220c; font: 700 18px var(--font-sans); text-anchor: middle }
