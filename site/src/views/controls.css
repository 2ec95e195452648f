.controls { display: grid; justify-items: center; gap: 0.7rem; padding-top: 0.25rem }
.buttons { display: flex; gap: 0.4rem }
.play { min-width: 9.5rem }
.route { display: flex; flex-wrap: wrap; justify-content: center; row-gap: 0.4rem; margin: 0; padding: 0; list-style: none }
li { display: flex; align-items: center; margin: 0 }
li + li::before { content: ""; flex: none; width: 0.7rem; border-top: 2px solid var(--input) }
.ahead .stop { border-style: dashed }

.stop {
  display: grid;
  place-content: center;
  gap: 0;
  height: 100%;
  min-height: 2.6rem;
  padding: 0.2rem 0.55rem;
  border: 1px solid var(--input);
  border-radius: 0.55rem;
  background: var(--card);
  font-size: 0.78rem;
  font-weight: 600;
  line-height: 1.3;
  text-align: center;
}

.stop:has(.on-bridge) { border-color: var(--warning); background: var(--warning-soft) }
.on-bridge { color: var(--muted-foreground); font-size: 0.62rem; letter-spacing: 0.06em; text-transform: uppercase }
.stop:hover { background: var(--secondary) }
.stop[aria-current="true"] { border-color: var(--foreground); box-shadow: 0 0 0 1px var(--foreground) }
.hint { margin: 0; font-size: 0.82rem; text-align: center }
.hint:not(.danger) { color: var(--muted-foreground) }
.hint .link { font-size: inherit }
