nav { display: grid; gap: 0.5rem; align-self: end }
h3 { display: flex; justify-content: space-between; margin: 0; color: var(--mist); font-size: 0.85rem; font-weight: 500 }
ul { display: grid; grid-template-columns: repeat(6, 1fr); gap: 0.35rem; margin: 0; padding: 0; list-style: none }
li { margin: 0 }

a {
  display: grid;
  justify-items: center;
  padding: 0.3rem 0 0.45rem;
  border-radius: var(--radius);
  background: #ffffff10;
  color: var(--cream);
  font-weight: 600;
  text-decoration: none;
}

a:hover { background: #ffffff22 }
a[aria-current] { box-shadow: inset 0 0 0 2px var(--lantern) }
.legs { grid-template-columns: repeat(4, 1fr) }
.legs a { height: 100%; align-content: start }
.legs small { flex-wrap: wrap; align-items: center; justify-content: center; gap: 0.2rem; line-height: 1 }
.helped { color: var(--mist); font-weight: 400 }
.pair { display: grid; grid-template-columns: 1fr 1fr; gap: 0.35rem; align-items: center }
#finished { color: var(--mist); font-size: 0.85rem; text-align: center }
small { display: flex; font-size: 0.65rem }

/* The current link is let off high contrast's colors, so that its ring shows. It takes them by name. */
@media (forced-colors: active) {
  a[aria-current] { forced-color-adjust: none; color: LinkText; box-shadow: inset 0 0 0 2px; outline-color: CanvasText }
  small { forced-color-adjust: auto }
}
