small { display: block }
.on-bridge { display: flex; gap: 0.5rem; margin: 0.2rem 0 0; padding: 0.35rem 0.6rem; border-radius: 0.55rem; background: var(--warning-soft) }
.on-bridge .sign { flex: none; margin-top: 0.15rem; color: var(--warning) }
