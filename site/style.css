@import "stet/look";

@palette { color: #3d4fc4; gray: cool; buttons: ink }

:root {
  --radius: 10px;
  --font-heading: "Iowan Old Style", "Palatino Linotype", Charter, Georgia, serif;
  --desk: #f4f3ef;
  --bezel: #20232d;
  background: var(--desk);
}

body { background: var(--desk) }

/* Each app keeps one color wherever it's named. Red is kept for differences. */
[data-side="left"] { --app: #3d4fc4; --app-soft: #e9ebfc }
[data-side="right"] { --app: #0a7366; --app-soft: #dff3ef }

@media screen and (prefers-color-scheme: dark) {
  :root { --desk: #0f1116; --bezel: #4a4f5e }
  [data-side="left"] { --app: #a3b0ff; --app-soft: #262b4d }
  [data-side="right"] { --app: #62d3c2; --app-soft: #153733 }
}

.panel {
  min-width: 0;
  padding: 1.1rem 1.25rem;
  border: 1px solid var(--border);
  border-radius: 14px;
  background: var(--card);
  overflow-wrap: anywhere;
}

h2 { font: 600 1.35rem/1.2 var(--font-heading) }
:where(main) h2 { margin: 0 }

.eyebrow {
  color: var(--muted-foreground);
  font: 600 0.72rem var(--font-sans);
  letter-spacing: 0.06em;
  text-transform: uppercase;
}

.app-name { color: var(--app); font-weight: 600 }

.cautions { display: grid; flex-basis: 100%; gap: 0.4rem; margin: 0; padding: 0; list-style: none }

.cautions > li {
  display: flex;
  flex-wrap: wrap;
  align-items: center;
  gap: 0.2rem 0.6rem;
  margin: 0;
  padding: 0.55rem 0.9rem;
  border: 1px solid var(--warning);
  border-radius: 10px;
  background: var(--warning-soft);
}

.cautions .sign { flex: none; color: var(--warning) }
.cautions > li > span { flex: 1 1 14rem; min-width: 0; overflow-wrap: anywhere }

.tab-page { display: grid; grid-template-columns: minmax(0, 1fr); gap: 1rem }
.tab-page > hgroup h2 { font-size: 1.75rem }
.tab-page > hgroup p { max-width: 52rem; margin: 0; color: var(--muted-foreground) }

.halves {
  display: grid;
  grid-template-columns: repeat(auto-fit, minmax(min(100%, 27rem), 1fr));
  align-items: start;
  gap: 1rem;
}
