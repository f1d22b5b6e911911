.paper { fill: var(--paper) }
.grid path { stroke: var(--grid) }
.humidity { fill: none; stroke: var(--curve); opacity: .55 }
.saturation { fill: none; stroke: var(--curve); stroke-width: 2.5 }

.scales { font-size: .75rem; color: var(--muted-foreground); font-variant-numeric: tabular-nums }
.scales span { position: absolute; pointer-events: none; white-space: nowrap }
.across { top: calc(100% + 4px); translate: -50% 0 }
.up { left: calc(100% + 7px); translate: 0 -50% }
.curve { translate: -50% -50%; padding: 0 3px; border-radius: 4px; background: var(--paper); font-size: .7rem }
.curve.full { translate: calc(-100% - 8px) -50%; background: none; font-weight: 600 }
.title-across { top: calc(100% + 20px); left: 50%; translate: -50% 0 }
.title-up { left: calc(100% + 26px); top: 50%; translate: 0 -50%; writing-mode: vertical-rl }

@media (width < 600px) {
  .across:nth-child(even), .curve:not(.full) { display: none }
  .title-up { left: calc(100% + 22px) }
}
