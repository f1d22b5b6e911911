.calendar { display: grid; grid-template-columns: auto minmax(0, 1fr) 30px; gap: 2px 8px; align-items: center; font-size: .72rem; color: var(--muted-foreground) }
button { border-radius: 50%; font-size: 1rem }

.strip { position: relative; height: 72px; background: var(--paper); cursor: crosshair; touch-action: pan-y; user-select: none }
svg { display: block; width: 100%; height: 100%; border-radius: 5px; shape-rendering: crispEdges; will-change: transform }
path { fill: var(--tone) }
.cursor { position: absolute; width: 13px; height: 13px; translate: -50% -50%; border: 2.5px solid #111; border-radius: 50%; box-shadow: 0 0 0 2px #fff; pointer-events: none }

.hours { display: flex; flex-direction: column; justify-content: space-between; height: 100%; line-height: 1; white-space: nowrap }
.days { position: relative; grid-column: 2; height: 1.4em; overflow: clip }
.days span { position: absolute; max-width: 16%; padding-left: 3px; overflow: hidden; border-left: 1px solid var(--curve); white-space: nowrap; text-overflow: ellipsis }
