.stage {
  display: flex;
  flex-direction: column;
  gap: 0.75rem;
  padding-inline: 0.75rem;
  background: radial-gradient(var(--border) 1px, transparent 1.5px) 0 0 / 18px 18px, var(--card);
}

.phones {
  display: grid;
  grid-template-columns: minmax(0, 13.5rem) 4.2rem minmax(0, 13.5rem);
  justify-content: center;
  align-items: center;
}

.match { display: grid; justify-items: center; gap: 0.2rem; margin: 0; font-size: 0.75rem; font-weight: 600 }
.match[data-match="alike"] { color: var(--success); --soft: var(--success-soft) }
.match[data-match="differ"] { color: var(--destructive); --soft: var(--destructive-soft) }
.match[data-match="bridge"] { color: var(--warning); --soft: var(--warning-soft) }
.match[data-match="skipping"] { color: var(--muted-foreground); --soft: var(--secondary) }

.match :global(svg) {
  width: 2.4rem;
  height: 2.4rem;
  padding: 0.5rem;
  border: 1px solid;
  border-radius: 50%;
  background: var(--soft);
}

@media (max-width: 34rem) {
  .stage { padding-inline: 0.4rem }
  .phones { grid-template-columns: minmax(0, 1fr) minmax(0, 1fr); gap: 0.5rem }
  .match { grid-area: 2 / 1 / auto / -1; display: flex; justify-content: center; align-items: center; gap: 0.5rem }
}
