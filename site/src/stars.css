span { display: inline-flex }
.stars { color: #59607a }
.stars :global(svg) { width: 1em; height: 1em; fill: currentColor }
.earned { color: var(--lantern) }

/* In high contrast all stars get the same color, so only their shape can tell them apart. */
@media (forced-colors: active) {
  .stars > :not(.earned) :global(svg) { fill: none }
}
