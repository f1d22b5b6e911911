li { display: grid; align-content: center; gap: 1px; padding: 4px 0 5px 34px; border-top: 1px solid var(--border) }
header { position: relative; display: flex; align-items: center; gap: 7px; line-height: 1.3 }
h3 { font-size: .95rem; color: var(--tone) }
.effort { flex: 1; font-size: .85rem; font-variant-numeric: tabular-nums }

.symbol { position: absolute; left: -34px; display: grid; place-items: center; width: 26px; height: 26px; border-radius: 50%; background: var(--tone); color: var(--card) }
.idle .symbol { background: none; color: var(--tone); border: 1.5px dashed var(--tone) }
.off { --tone: var(--muted-foreground) }
.off .effort, .idle:not(.stage-mix) :is(dd, .effort) { color: var(--muted-foreground) }

input[type=range] { width: 100%; height: 18px; min-height: 0; margin: 0; --primary: var(--tone); --ring: var(--tone); accent-color: var(--tone) }

dl { display: grid; grid-template-columns: repeat(3, 1fr); gap: 8px; margin: 0 }
dt { font-size: .72rem; font-weight: 400; line-height: 1.25; white-space: nowrap; color: var(--muted-foreground) }
dd { margin: 0; font-size: .875rem; font-weight: 650; line-height: 1.2; font-variant-numeric: tabular-nums; white-space: nowrap }
small { font-weight: 400 }
