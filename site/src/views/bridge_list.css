.bridges, .bridge { display: grid; grid-template-columns: minmax(0, 1fr) }
.bridges { gap: 0.5rem }
.bridge { gap: 0.15rem; padding: 0.45rem 0.65rem 0.55rem; border: 1px solid var(--border); border-radius: 0.55rem; background: var(--card); font-size: 0.85rem }
header { display: flex; align-items: baseline; justify-content: space-between }
.link { font-size: inherit }
p { margin: 0 }
