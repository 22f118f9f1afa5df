.home { fill: none; stroke: #e9b877; stroke-width: 2; stroke-dasharray: 4 4.4 }
.open-hole { fill: #e4f7c4; stroke: #15271f; stroke-width: 2 }
