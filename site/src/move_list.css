/* The height is fixed, so that nothing shifts as the list grows. Part of a third row shows that it scrolls. */
#move-list { height: 5.4rem; overflow-y: auto; scrollbar-width: thin; border-radius: var(--radius); background: #00000026 }
p { display: grid; place-items: center; height: 100%; margin: 0; color: var(--mist); font-size: 0.85rem }
ol { display: grid; grid-template-columns: repeat(auto-fill, minmax(6rem, 1fr)); gap: 0.2rem; margin: 0; padding: 0.2rem; list-style: none }
ol:empty { padding: 0 }

/* Being positioned keeps the words for a screen reader inside the box that scrolls. */
li {
  position: relative;
  display: flex;
  align-items: center;
  gap: 0.25rem;
  height: 2rem;
  margin: 0;
  padding-left: 0.35rem;
  border-radius: 7px;
  background: #ffffff10;
  font-size: 0.85rem;
  white-space: nowrap;
}

.ordinal { color: var(--lantern); font-size: 0.7rem }
.short { flex: 1; color: var(--cream) }
li button { flex: 0 1 2rem; min-width: 1.5rem; height: 100%; min-height: 0; padding: 0; border: 0; border-radius: inherit; outline-offset: -2px }
