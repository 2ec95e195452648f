.summary {
  --tone: var(--destructive);
  --tone-soft: var(--destructive-soft);
  grid-column: 1 / -1;
  display: flex;
  flex-wrap: wrap;
  align-items: center;
  gap: 0.9rem;
}

.summary[data-verdict="equivalent"] { --tone: var(--success); --tone-soft: var(--success-soft) }

.mark {
  flex: none;
  width: 2.9rem;
  height: 2.9rem;
  padding: 0.65rem;
  border: 1px solid var(--tone);
  border-radius: 50%;
  background: var(--tone-soft);
  color: var(--tone);
}

h2 { font-size: 1.75rem }
p { margin: 0; color: var(--muted-foreground) }
.summary[data-verdict="only_exceptions"] { --tone: var(--warning); --tone-soft: var(--warning-soft) }
[role="status"] { flex: 1 1 14rem }
.tally { display: flex; margin: 0 }
.tally div { display: flex; flex-direction: column-reverse; padding-inline: 1.1rem; text-align: center }
.tally div + div { border-inline-start: 1px solid var(--accent) }
dt { margin: 0; color: var(--muted-foreground); font-size: 0.78rem; font-weight: 400 }
dd { margin: 0; font: 600 1.5rem/1.1 var(--font-heading) }

@media (max-width: 48rem) {
  h2 { font-size: 1.35rem }
  .tally { flex-basis: 100%; justify-content: center }
}
