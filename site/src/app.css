/* The board is as large as it can be while all of it, and the status line, fit in the window. */
.page {
  --board: max(24rem, (100dvh - 10rem) * 1.2);
  max-width: calc(var(--board) + 24rem);
  margin: 0 auto;
  padding: 0 1.25rem 1rem;
  background: none;
}

header { display: flex; align-items: center; gap: 0.25rem; height: 4.25rem }

h1 {
  display: flex;
  flex: 1;
  align-items: center;
  gap: 0.55rem;
  margin: 0;
  color: var(--lantern);
  font-size: 1.5rem;
  white-space: nowrap;
}

main {
  display: grid;
  grid-template: auto auto auto 1fr / minmax(0, 1fr) 19.5rem;
  gap: 0.9rem 2rem;
  align-items: start;
}

.ground { display: grid; grid-area: 1 / 1 / 5; gap: 0.75rem }
h2 { margin: 0; color: var(--cream); font: 700 2rem / 1.15 var(--font-heading) }
.eyebrow { margin: 0; color: var(--lantern); font-size: 0.85rem }
.tip { margin: 0.4rem 0 0; color: var(--mist); font-size: 1rem }

@media (max-width: 799px) {
  .page { max-width: calc(var(--board) + 1rem); padding-inline: 0.6rem }
  header { height: 3.25rem; gap: 0 }
  h1 { font-size: 1.05rem }
  h2 { font-size: 1.5rem }
  .tip { margin-top: 0.1rem; font-size: 0.9rem }
  main { grid-template: none / minmax(0, 1fr); gap: 0.75rem }
  .ground { grid-area: auto }
}

/* The board leaves room for the header, a name with two lines of tip, and the status line. The page
   stays wide enough for those not to wrap any further. */
@media (min-width: 480px) and (max-width: 799px) {
  .page { --board: calc((100dvh - 15.5rem) * 1.2); max-width: max(30rem, var(--board) + 1.2rem) }
  .ground > :global(#board) { max-width: var(--board); margin-inline: auto }
}

/* On a phone on its side, or in any window that's short and wide, the board fills the height, and the
   words and buttons go beside it. A query can't be given a name, so all of this layout is here, even
   for the parts that have sheets of their own. */
@media (orientation: landscape) and (max-height: 480px), (min-width: 600px) and (max-height: 599px) {
  .page { --board: min((100dvh - 3rem) * 1.2, 60vw); max-width: calc(var(--board) + 26rem); padding-inline: 0.5rem }
  header { height: 2.5rem }
  h1 { font-size: 1.05rem }
  h2 { font-size: 1.25rem }
  .eyebrow, .tip { margin: 0; font-size: 0.8rem; line-height: 1.3 }
  main { grid-template: none / var(--board) minmax(0, 1fr); gap: 0.5rem 0.6rem }
  .ground { display: contents }
  .ground > :global(#board) { position: sticky; top: 0.5rem; grid-area: 1 / 1 / 5 }
  main :global(.share > *) { scale: var(--small-board-scale) }

  /* The status line has room for five lines, and a win's stars and link go on a row of their own. */
  main :global(.banner) { flex-wrap: wrap; justify-content: center; gap: 0 0.75rem; min-height: 6.1rem; padding-inline: 0.5rem; font-size: 0.8rem }
  main :global(#status) { flex-basis: 100%; order: -1 }
  main :global(.award) { font-size: 1.1rem }

  /* The buttons and the list of moves fit in the window under it. */
  main :global(.controls) { gap: 0.3rem }
  main :global(#moves) { font-size: 1.5rem }
  main :global(.buttons button) { gap: 0; padding: 0.35rem 0 0.2rem; font-size: 0.8rem }
  main :global(#move-list) { height: 5rem }

  main :global(nav) { grid-column: 1 / -1 }
}
