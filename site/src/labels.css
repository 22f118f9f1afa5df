.share { pointer-events: none }
.share rect { fill: #131c2bee }
.share text { font: 600 15px var(--font-sans); text-anchor: middle }

/* app.css enlarges them too, where the status line is beside the board. */
@media (max-width: 520px) {
  .share > * { scale: var(--small-board-scale) }
}
