/* The sizes that tags and labels depend on come from pegs.stet. */
.shadow { fill: #0a141880 }
.wood { fill: #e9b877; stroke: #5c3517 }
.grain { fill: none; stroke: #b47c3e; stroke-width: 1 }
text { fill: #40220c; font: 700 var(--letter-size) var(--font-sans); text-anchor: middle }

.peg { cursor: grab; outline: none }
.peg[aria-disabled="true"] { cursor: default; opacity: 1 }
.peg[aria-pressed="true"] { cursor: grabbing }
.halo { fill: transparent }
.peg:focus-visible .halo { fill: #e9b87730; stroke: #e9b877; stroke-width: 1.5 }

.head { transition: scale 0.15s }
.peg[aria-disabled="false"]:hover .head { scale: 1.08 }
.peg[aria-pressed="true"] .head { scale: var(--held-scale) }
.peg[aria-pressed="true"] .wood { fill: #ffe2a8 }
