.editor { display: grid; grid-template-columns: minmax(0, 1fr); gap: 0.5rem; padding: 0.75rem; border-top: 1px solid var(--border) }
.basics { display: grid; grid-template-columns: minmax(0, 3fr) minmax(0, 2fr); gap: 0.5rem }
.editor > .eyebrow { margin-top: 0.4rem }
.locked { display: flex; align-items: center; gap: 0.5rem; margin-top: -0.3rem; color: var(--warning) }
select, .action :global(input) { width: 100%; min-width: 0 }

.action {
  display: grid;
  grid-template-columns: minmax(0, 1fr) auto minmax(0, 1fr) auto;
  align-items: start;
  gap: 0.4rem;
  max-width: none;
}

.arrow { margin-top: 0.5rem; color: var(--muted-foreground) }
.action > small { grid-column: 1 / -1 }
