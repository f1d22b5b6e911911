label { min-width: 0; gap: 3px; font-size: .8rem; font-weight: 500; color: var(--muted-foreground) }
.input { padding-inline-end: 10px; white-space: nowrap }
input { width: 100%; min-width: 0; color: var(--foreground); font-variant-numeric: tabular-nums }
