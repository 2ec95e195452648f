.maker { display: grid; grid-template-columns: minmax(0, 1fr); gap: 0.45rem; width: min(100%, 31.2rem); margin-inline: auto; font-size: 0.85rem }
p { margin: 0 }
.maker > p { text-align: center }
.row { justify-content: center }
.own-taps { display: flex; align-items: center; gap: 0.5rem; padding: 0.15rem 0.15rem 0.15rem 0.7rem; border-radius: 0.55rem; background: var(--app-soft) }
.own-taps p { flex: 1; min-width: 0; color: var(--app); font-weight: 600 }
.own-taps button { flex: none }
