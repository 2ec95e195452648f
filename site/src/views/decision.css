.decision { display: flex; flex-direction: column; gap: 0.55rem }
p, h3 { margin: 0 }
h3 { margin-top: 0.5rem }
.explanation { color: var(--muted-foreground) }

.choice {
  --tone: var(--app, var(--foreground));
  display: grid;
  grid-template-columns: minmax(0, 1fr);
  border: 1px solid var(--border);
  border-radius: 10px;
  font-size: 0.85rem;
}

.choice:has(> .plain:hover), .picked { border-color: var(--tone) }
.picked { background: color-mix(in oklab, var(--app-soft, var(--secondary)) 50%, var(--card)) }

.choice > .plain {
  display: flex;
  align-items: center;
  justify-content: start;
  gap: 0.6rem;
  padding: 0.65rem 0.75rem;
  border-radius: 10px;
  background: none;
  color: var(--tone);
  font-size: 0.92rem;
  font-weight: 600;
  text-align: start;
}

.choice > .plain::before { content: ""; flex: none; width: 1rem; height: 1rem; border: 1.5px solid; border-radius: 50% }
.picked > .plain::before { border-width: 5px }
.choice > :not(.plain) { margin: -0.25rem 0.75rem 0.65rem }
.choice > .link { justify-self: start; font-size: inherit }
.caution { display: flex; align-items: center; gap: 0.6rem; color: var(--warning) }
.edits { display: grid; gap: 0.3rem; padding-inline-start: 1.1rem }
.edits li { margin: 0 }
.reason { font-style: italic; white-space: pre-wrap }
form { gap: 0.5rem }
.onward { margin-top: auto }
