path { fill: none; stroke-linecap: round; stroke-linejoin: round }
.outline { fill: color-mix(in srgb, var(--foreground) 5%, transparent); stroke: var(--foreground); stroke-width: 2 }
.rail { stroke: var(--tone); stroke-width: 1.5; stroke-dasharray: 4 5 }
.halo { stroke: var(--card); stroke-width: 11 }
.duct { stroke: var(--tone); stroke-width: 7 }

/* The beads run the way that the air does. They stop after a while, to spare the battery. */
.current { stroke: var(--card); stroke-width: 3; stroke-dasharray: 0 14 }

@media (prefers-reduced-motion: no-preference) {
  .current { animation: flow .7s linear 15 }
}

@keyframes flow { to { stroke-dashoffset: -14 } }

.caption { position: absolute; z-index: 1; translate: -50% -50%; display: grid; justify-content: center; line-height: 16px; border-radius: 5px; background: color-mix(in srgb, var(--card) 88%, transparent); font-size: 12px; font-weight: 650; white-space: nowrap; pointer-events: none }
