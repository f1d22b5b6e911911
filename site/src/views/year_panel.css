.year { display: grid; grid-template-columns: minmax(0, 1fr); align-content: start; gap: 12px }
.stats, .alert { margin: 0 }
.year :global(td) { font-variant-numeric: tabular-nums }
.year :global(:is(table, tr)) { --row-background: var(--card) }
