.team { border-top: 4px solid var(--app) }
.team, .exceptions, article { display: grid; grid-template-columns: minmax(0, 1fr); align-content: start; gap: 0.5rem }
header { display: flex; flex-wrap: wrap; align-items: baseline; gap: 0 0.5rem }
header > :first-child { flex: 1 1 10rem }
article { margin-top: 0.4rem; padding-top: 0.9rem; border-top: 1px solid var(--border) }
h3 { margin: 0; font-size: 1rem }
p { margin: 0 }
ul { display: grid; gap: 0.25rem; margin: 0; padding-inline-start: 1.2rem }
li { margin: 0 }
li::marker { color: var(--app) }
.steps { justify-self: start; padding: 0.25rem 0.6rem; border-radius: 0.5rem; background: var(--app-soft); color: var(--app); font-size: 0.82rem }
.reason { color: var(--muted-foreground); white-space: pre-wrap }
.note { font-weight: 600 }
.if-first { display: grid; gap: 0.25rem; padding-inline-start: 0.75rem; border-inline-start: 3px solid var(--border); color: var(--muted-foreground); font-size: 0.9rem }
