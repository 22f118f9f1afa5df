span { display: inline-flex }
.stars { color: #59607a }
.stars :global(svg) { width: 1em; height: 1em; fill: currentColor }
.earned { color: var(--lantern) }
