figure { display: grid; grid-template-columns: minmax(0, 1fr); gap: 0.35rem; margin: 0 }
figcaption { margin: 0; overflow: hidden; color: var(--app); font-size: 0.95rem; text-align: center; text-overflow: ellipsis; white-space: nowrap }

.phone {
  position: relative;
  height: 25.5rem;
  overflow: hidden;
  border: 6px solid var(--bezel);
  border-radius: 2.1rem;
  background: var(--background);
  box-shadow: 0 14px 28px -14px rgb(20 24 50 / 0.5);
}

/* The camera is a pill on one phone and a dot on the other, so they differ by more than color. */
.phone::before {
  content: "";
  position: absolute;
  z-index: 1;
  inset: 0.5rem 0 auto;
  width: 3.6rem;
  height: 0.85rem;
  margin-inline: auto;
  border-radius: 1rem;
  background: var(--bezel);
}

[data-side="right"] .phone { border-radius: 1.4rem }
[data-side="right"] .phone::before { width: 0.75rem; height: 0.75rem }

.glass {
  --tone: var(--app);
  --tone-soft: var(--app-soft);
  display: flex;
  flex-direction: column;
  height: 100%;
  animation: slide-in 0.28s ease-out;
}

.glass[data-kind="confirmation"], .glass[data-kind="identity"] { --tone: var(--warning); --tone-soft: var(--warning-soft) }
.glass[data-kind="success"] { --tone: var(--success); --tone-soft: var(--success-soft) }
.glass[data-kind="error"] { --tone: var(--destructive); --tone-soft: var(--destructive-soft) }

.glass.skipped {
  --tone: var(--muted-foreground);
  --tone-soft: var(--secondary);
  background: repeating-linear-gradient(-45deg, transparent 0 9px, var(--muted) 9px 18px);
}

h3 {
  margin: 0;
  padding: 1.9rem 0.85rem 0.65rem;
  background: var(--app-soft);
  color: var(--app);
  font: 650 1rem/1.2 var(--font-sans);
}

.sketch {
  flex: 1 1 0;
  display: flex;
  flex-direction: column;
  justify-content: safe center;
  gap: 0.55rem;
  min-height: 0;
  padding: 0.75rem 0.85rem 0;
  overflow: hidden;
}

.sketch > * { flex: none }
.sketch:has(.hero) { justify-content: start }
.hero { height: 4rem; border-radius: 0.6rem; background: linear-gradient(125deg, var(--app), var(--app-soft) 160%); opacity: 0.3 }

.line {
  height: 1.4rem;
  background:
    radial-gradient(circle at 0.7rem, var(--accent) 0.68rem, transparent 0.72rem),
    linear-gradient(var(--accent) 0 0) 1.9rem 0.15rem / 55% 0.4rem no-repeat,
    linear-gradient(var(--secondary) 0 0) 1.9rem 0.85rem / 35% 0.35rem no-repeat;
}

.emblem {
  display: grid;
  place-items: center;
  align-self: center;
  width: 4.6rem;
  height: 4.6rem;
  border-radius: 50%;
  background: var(--tone-soft);
  color: var(--tone);
  font-size: 2.3rem;
}

.emblem :global(svg) { width: 1em; height: 1em }
.kind { margin: 0; color: var(--tone); font-size: 0.8rem; font-weight: 600; text-align: center }
.dots { align-self: center; width: 5rem; height: 1rem; background: radial-gradient(circle, var(--input) 4px, transparent 5px) 0 0 / 1.25rem 1rem }
.actions { display: grid; gap: 0.4rem; max-height: 72%; padding: 0.6rem 0.75rem 1rem; overflow-y: auto }

.action {
  position: relative;
  display: block;
  width: 100%;
  padding: 0.42rem 0.5rem;
  border: 1.5px solid color-mix(in oklab, var(--app) 45%, transparent);
  border-radius: 0.6rem;
  background: var(--background);
  color: var(--app);
  font-size: 0.85rem;
  font-weight: 600;
  line-height: 1.25;
  text-align: center;
}

[data-side="right"] .action { border-radius: 1.1rem }
.action:hover { background: var(--app-soft) }
.action.unmatched { border: 1.5px dashed var(--destructive); background: var(--destructive-soft); color: var(--destructive) }
.action small { display: block; color: inherit; font-size: 0.68rem; font-weight: 500 }
.action.next { border-color: var(--app); background: var(--app); color: var(--background) }

/* This is the fingertip that's about to press. */
.action.next::after {
  content: "";
  position: absolute;
  inset: calc(50% - 0.6rem) 0.6rem auto auto;
  width: 1.2rem;
  height: 1.2rem;
  border-radius: 50%;
  background: currentColor;
  opacity: 0.5;
  animation: beckon 1.1s ease-out infinite;
}

@keyframes slide-in { from { opacity: 0; translate: 1.5rem } }
@keyframes beckon { from { transform: scale(0.4); opacity: 0.9 } to { transform: scale(1.2); opacity: 0.1 } }

@media (prefers-reduced-motion: reduce) {
  .glass, .action.next::after { animation: none }
}

@media (max-width: 34rem) {
  .phone { height: 21.5rem }
}
