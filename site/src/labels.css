.share { pointer-events: none }
.share rect { fill: #131c2bee }
.share text { font: 600 15px var(--font-sans); text-anchor: middle }

@media (max-width: 520px), (orientation: landscape) and (max-height: 480px), (min-width: 600px) and (max-height: 599px) {
  .share > * { scale: var(--small-board-scale) }
}
