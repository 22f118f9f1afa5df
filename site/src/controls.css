.controls { display: grid; gap: 0.75rem }
.score { display: flex; align-items: baseline; justify-content: space-between; margin: 0; color: var(--mist); font-size: 1rem }
#moves { color: var(--cream); font: 700 2.4rem / 1 var(--font-heading) }
#par { color: var(--lantern); font-weight: 600 }
.buttons { display: grid; grid-auto-columns: 1fr; grid-auto-flow: column; gap: 0.4rem }

.buttons button {
  flex-direction: column;
  gap: 0.25rem;
  height: auto;
  padding: 0.6rem 0 0.45rem;
}
