.chart { position: relative; padding: 14px 48px 40px 14px; overflow: clip; user-select: none }
.plot { position: relative; cursor: crosshair; height: clamp(340px, 100dvh - 368px, 720px); touch-action: pan-y }
.plot > :global(svg) { position: absolute; inset: 0; width: 100%; height: 100%; pointer-events: none }

/* The drawings stretch to fit the plot, but their lines keep their width. */
.plot > :global(svg) :global(path) { vector-effect: non-scaling-stroke }

.guide { position: absolute; width: min(19rem, 32%); font-size: .85rem; color: var(--muted-foreground); pointer-events: none }
.guide p { margin: 0 0 6px }
.guide b { color: var(--foreground) }
