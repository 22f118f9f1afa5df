.rope { fill: none }
.casing { stroke: #1b1a24b0 }
.cord { stroke: #f1dfb4; transition: stroke 0.2s }
.twist { stroke: #5a3a1866; stroke-dasharray: 0.7 2.3 }
.taut .cord { stroke: var(--taut) }
.overstrained .cord { stroke: var(--alarm) }
.glow { stroke: var(--alarm); stroke-width: 14; stroke-linecap: round; opacity: 0.5 }
.warning-sign { fill: #d81e3a; stroke: white; stroke-width: 2.5; stroke-linecap: round }

.footing { fill: #131c2bc0 }
.ring { fill: none; stroke: currentColor; stroke-width: 3; stroke-dasharray: 2.6 1.4 }
.covered .ring { fill: currentColor; fill-opacity: 0.4; stroke-dasharray: none; filter: drop-shadow(0 0 6px) }

.knot { fill: #f1dfb4; stroke: #3a2c22; stroke-width: 2 }
.face-emblem { color: var(--night) }
.face { stroke: var(--night); stroke-width: 2 }
