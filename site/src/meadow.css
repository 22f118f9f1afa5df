.tufts { fill: none; stroke: #8fc27a; stroke-width: 1.4; stroke-linecap: round; opacity: 0.22 }
.daisies { stroke: #fdf0c8; stroke-width: 2.6; stroke-linecap: round; opacity: 0.28 }
.hole { fill: #15271f; stroke: #9cc88a38; stroke-width: 2 }
.bush { fill: #14332f }
.crown { fill: #1c4539 }
