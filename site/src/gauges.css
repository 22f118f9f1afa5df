dl { display: grid; grid-template-columns: 1fr; gap: 0.4rem; margin: 0 }
div, dt, dd { display: flex; align-items: center; gap: 0.5rem; margin: 0 }
div { justify-content: space-between }
dt { color: var(--cream); font-size: inherit }
dd { color: var(--mist); font-variant-numeric: tabular-nums }
dd.over { color: #b4f07c }
dd.past { color: #ff8c98 }
.emblem { display: grid; place-items: center; width: 1.6rem; height: 1.6rem; border-radius: 50% }
.pole-gauge .emblem { color: var(--night) }
#tightest { margin-top: 0.3rem; padding-top: 0.6rem; border-top: 1px solid #ffffff1c }
