@import "stet/look";

@palette { color: #f5b34b; gray: cool }

/* It's always dusk here, whatever the device prefers. */
:root {
  color-scheme: dark;
  --font-heading: "Iowan Old Style", "Palatino Linotype", Palatino, Georgia, serif;
  --font-size: 0.9375rem;
  --radius: 10px;
  --night: #131c2b;
  --cream: #fff4dc;
  --mist: #c9cbdc;
  --lantern: #ffcf6e;
  --taut: #ff9d3c;
  --alarm: #ff5063;
}

body {
  min-height: 100dvh;
  background: linear-gradient(200deg, var(--night) 25%, #25243f 70%, #4a2d45);
}

main button { border-color: #ffffff24; background: #ffffff10 }
main button:enabled:hover { background: #ffffff22 }
