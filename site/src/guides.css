.home { fill: none; stroke: #e9b877; stroke-width: 2; stroke-dasharray: 4 4.4 }
.open-hole { fill: #15271f; stroke: #d5f5b0; stroke-width: 2.2 }
.bearing { stroke-width: 3; stroke-linecap: round; stroke-dasharray: 0.1 8; opacity: 0.85 }

#refused-hole { fill: none; stroke: var(--alarm); stroke-width: 4; stroke-linecap: round; filter: drop-shadow(0 0 2px var(--night)); pointer-events: none }

.hint { fill: none; stroke: white; stroke-width: 3; filter: drop-shadow(0 0 3px var(--night)) }
.hint path { stroke-dasharray: 8 6 }

@media (prefers-reduced-motion: no-preference) {
  .hint path { animation: march 0.7s linear infinite }
}

@keyframes march { to { stroke-dashoffset: -14 } }
