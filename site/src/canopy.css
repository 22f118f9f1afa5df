.shadow { fill: #0b1a2238 }
.cloth { opacity: 0.8; transition: opacity 0.8s }
.cloth.lit { opacity: 0.62 }
.stripe { fill: #fff1d6 }
.colored { fill: currentColor }
.shade { fill: #6b2428 }
.hem { fill: none; stroke: #fff1d6a0; stroke-width: 1.5; stroke-linejoin: round }

@media (prefers-reduced-motion: no-preference) {
  .bulb { animation: light-up 0.3s backwards }
}

@keyframes light-up { from { opacity: 0 } }
