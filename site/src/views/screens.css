.app { display: grid; grid-template-columns: minmax(0, 1fr); gap: 0.5rem; padding: 0.9rem; border-top: 4px solid var(--app) }
header { display: flex; align-items: baseline; justify-content: space-between; gap: 1rem }
.count { flex: none; padding-inline-end: 0.5rem }
.app-title :global(input) { color: var(--app); font: 600 1.35rem var(--font-heading) }
.app-title :global(input:not(:hover, :focus)) { border: 1px dashed var(--accent); background: none; box-shadow: none }
ul { margin: 0; padding: 0; list-style: none; outline: none }
li { margin: 0; border: 1px solid transparent; border-radius: 10px }
li.open { margin-block: 0.4rem; border-color: var(--app) }

.summary {
  display: grid;
  grid-template-columns: 2.1rem minmax(0, 1fr) auto;
  gap: 0.1rem 0.7rem;
  width: 100%;
  padding: 0.5rem 0.6rem;
  border-radius: 10px;
  text-align: start;
}

.summary:hover { background: var(--muted) }
.open .chevron { rotate: 180deg }
.chevron { color: var(--muted-foreground) }

.tile {
  grid-row: span 2;
  display: grid;
  place-items: center;
  align-self: start;
  height: 2.1rem;
  margin-top: 0.2rem;
  border-radius: 0.6rem;
  background: var(--app-soft);
  color: var(--app);
}

.tile.confirmation, .tile.identity { background: var(--warning-soft); color: var(--warning) }
.tile.success { background: var(--success-soft); color: var(--success) }
.tile.error { background: var(--destructive-soft); color: var(--destructive) }
.heading, .links { display: flex; flex-wrap: wrap; align-items: center; gap: 0.1rem 0.4rem }
.badge { font-size: 0.7rem }
.links { grid-column: 2 / -1; column-gap: 1rem; color: var(--muted-foreground); font-size: 0.8rem }
.links .app-name { font-weight: 500 }
.caution { display: flex; align-items: center; gap: 0.4rem; margin: 0 0.6rem 0.5rem 3.4rem; color: var(--warning); font-size: 0.82rem }
form { display: grid; grid-template-columns: minmax(0, 1fr) auto; gap: 0.4rem; max-width: none; padding: 0.3rem 0.6rem }
form small { grid-column: 1 / -1 }
