.summary {
  --tone: var(--destructive);
  --tone-soft: var(--destructive-soft);
  grid-column: 1 / -1;
  display: flex;
  align-items: center;
  gap: 0.9rem;
}

.summary[data-verdict="equivalent"] { --tone: var(--success); --tone-soft: var(--success-soft) }

.mark {
  flex: none;
  width: 2.9rem;
  height: 2.9rem;
  padding: 0.65rem;
  border: 1px solid var(--tone);
  border-radius: 50%;
  background: var(--tone-soft);
  color: var(--tone);
}

h2 { font-size: 1.75rem }
p { margin: 0; color: var(--muted-foreground) }
