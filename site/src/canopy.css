.shadow { fill: #0b1a2238 }
.cloth { opacity: 0.8; transition: opacity 0.8s }
.stripe { fill: #fff1d6 }
.colored { fill: var(--cloth, #f2674a) }
.shade { fill: #2a1840 }
.hem { fill: none; stroke: #fff1d6a0; stroke-width: 1.5; stroke-linejoin: round }
