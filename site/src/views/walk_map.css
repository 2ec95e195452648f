.walk { grid-column: 1 / -1; display: grid; grid-template-columns: minmax(0, 1fr); gap: 0.25rem }
header { display: flex; flex-wrap: wrap; align-items: baseline; justify-content: space-between; gap: 0 1.5rem }
p { margin: 0; font-size: 0.85rem }
.frame { width: 100%; min-height: 11rem; margin-block: 0.5rem }
path { fill: none; stroke: var(--input); stroke-width: 1.25 }
path.taken { stroke: var(--foreground); stroke-width: 2.5 }
path.over-bridge { stroke: var(--warning); stroke-dasharray: 6 4 }
text { fill: var(--app); font-size: 12.5px; font-weight: 600 }
.tap { fill: var(--muted-foreground); font-size: 11.5px; font-weight: 400; text-anchor: end }
.tap.own { fill: var(--app); font-weight: 600 }
.pair { --tone: var(--input); --tone-soft: var(--card); cursor: pointer }
.pair[data-standing="differs"] { --tone: var(--destructive); --tone-soft: var(--destructive-soft) }
.pair[data-standing="intended"] { --tone: var(--warning); --tone-soft: var(--warning-soft) }
rect { fill: var(--tone-soft); stroke: var(--tone) }
.pair:hover rect { stroke-width: 2 }
.pair[aria-current="true"] rect { stroke: var(--foreground); stroke-width: 2.5 }
circle { fill: var(--tone) }
.sign { fill: var(--card); font-size: 14px; text-anchor: middle }
