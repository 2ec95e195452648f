.panel, .asides { display: grid; grid-template-columns: minmax(0, 1fr); gap: 0.6rem }
.asides { gap: 1rem }
h3, p { margin: 0 }
h3.eyebrow { font-size: 0.82rem; letter-spacing: 0; text-transform: none }
.pairs { --background: var(--card); max-height: 34rem }
form { display: grid; grid-template-columns: minmax(0, 1fr) minmax(0, 1fr) auto; gap: 0.5rem; max-width: none }
form small { grid-column: 1 / -1 }
select { width: 100% }
.chips { display: flex; flex-wrap: wrap; gap: 0.35rem }
.badge { white-space: normal }
.chips[data-side] .badge { background: var(--app-soft); color: var(--app) }

.offer {
  display: flex;
  align-items: center;
  justify-content: space-between;
  gap: 0.6rem;
  padding: 0.55rem 0.75rem;
  border: 1px dashed var(--input);
  border-radius: 10px;
}

.offer button { flex: none }
