.controls { display: grid; gap: 0.75rem }
.score { display: flex; align-items: baseline; justify-content: space-between; margin: 0; color: var(--mist); font-size: 1rem }
#moves { color: var(--cream); font: 700 2.4rem / 1 var(--font-heading) }
#par { color: var(--lantern); font-weight: 600 }
.buttons { display: grid; grid-auto-columns: 1fr; grid-auto-flow: column; gap: 0.4rem }

.buttons button {
  flex-direction: column;
  gap: 0.25rem;
  height: auto;
  padding: 0.6rem 0 0.45rem;
}

@media (orientation: landscape) and (max-height: 480px), (min-width: 600px) and (max-height: 599px) {
  .controls { gap: 0.3rem }
  #moves { font-size: 1.5rem }
  .buttons button { gap: 0; padding: 0.35rem 0 0.2rem; font-size: 0.8rem }
}
