.differences {
  display: grid;
  grid-template-columns: minmax(15rem, 19rem) minmax(30rem, 1fr) minmax(17rem, 21rem);
  gap: 1rem;
}

.findings { display: flex; flex-direction: column; gap: 0.5rem; padding-inline: 0.5rem }
.findings > .eyebrow { padding-inline: 0.75rem }
ol { max-height: 36rem; margin: 0; padding: 2px; overflow-y: auto; list-style: none }
li { margin: 0 }

.finding {
  display: grid;
  grid-template-columns: 2.3rem 1fr;
  align-items: start;
  gap: 0.2rem 0.6rem;
  width: 100%;
  padding: 0.6rem;
  border-radius: 10px;
  text-align: start;
}

.finding:hover { background: var(--muted) }
.finding[aria-current="true"] { background: var(--secondary) }
.length { grid-row: span 2; color: var(--muted-foreground); font-size: 0.7rem; text-align: center }
.length b { display: block; color: var(--foreground); font: 600 1.35rem/1.1 var(--font-heading) }
.headline { font-size: 0.9rem; font-weight: 500; line-height: 1.3 }
.tags { display: flex; flex-wrap: wrap; gap: 0.3rem }
.badge { font-size: 0.72rem; white-space: normal }
.ruling { background: var(--app-soft, var(--accent)); color: var(--app, var(--foreground)) }

@media (max-width: 70rem) {
  .differences { grid-template-columns: minmax(30rem, 1fr) minmax(16rem, 21rem) }
  .findings { grid-column: 1 / -1 }
  ol { display: grid; grid-template-columns: repeat(auto-fill, minmax(15rem, 1fr)); max-height: 14rem }
}

@media (max-width: 52rem) {
  .differences { grid-template-columns: minmax(0, 1fr) }
}
.settled p { margin-top: 0.5rem }
