.gust path { fill: none; stroke: #eaf8ff; stroke-width: 1.8; stroke-linecap: round; opacity: 0.3 }
.firefly { fill: #f4ff9e; stroke: #f4ff9e38; stroke-width: 7 }

@media (prefers-reduced-motion: no-preference) {
  .gust path { animation: blow 5s linear infinite }
  .nightfall { animation: fall 1.2s }
  .firefly { animation: wander 3.2s ease-in-out infinite alternate }
}

@keyframes blow {
  from { translate: -70px; opacity: 0 }
  50% { opacity: 0.4 }
  to { translate: 70px; opacity: 0 }
}

@keyframes fall { from { opacity: 0 } }
@keyframes wander { to { translate: 12px -16px; opacity: 0.1 } }
