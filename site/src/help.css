.help { width: min(38rem, 94vw); background: #1c2338 }
p { color: var(--mist) }
h2 { color: var(--lantern); font: 700 1.6rem var(--font-heading); outline: none }
h3, strong { color: var(--cream) }
