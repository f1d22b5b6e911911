.chart { position: relative; display: grid; padding: 14px 48px 40px 14px; user-select: none }
.plot { position: relative; cursor: crosshair; min-height: clamp(340px, 100dvh - 368px, 720px); touch-action: pan-y }
.plot > :global(svg) { position: absolute; inset: 0; width: 100%; height: 100%; pointer-events: none }

/* The drawings stretch to fit the plot, but their lines keep their width. */
.plot > :global(svg) :global(path) { vector-effect: non-scaling-stroke }

.guide { position: absolute; top: 10px; left: 6px; width: min(19rem, 32%); font-size: .85rem; color: var(--muted-foreground); pointer-events: none }
.guide p { margin: 0 0 6px }
.guide b { color: var(--foreground) }

@media (width < 600px) {
  .chart { padding: 0 38px 44px 10px }
  .plot { min-height: 320px; margin-top: 14px }
  .guide { position: static; width: auto; margin-inline: -10px -38px }
}
