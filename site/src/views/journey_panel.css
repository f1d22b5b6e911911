.journey { display: flex; flex-direction: column; gap: 10px }
header { display: flex; align-items: center; justify-content: space-between; gap: 10px }
.outside { display: grid; grid-template-columns: 1fr 1fr; gap: 10px }
ol { flex: 1; display: grid; margin: 0; padding: 0; list-style: none }

.verdict { --tone: var(--success); padding: 10px 12px; border-radius: 10px; background: var(--success-soft); font-size: .875rem }
.verdict.missed { --tone: var(--destructive); background: var(--destructive-soft) }
.verdict h3 { display: flex; align-items: center; gap: 7px; font-size: .95rem; color: var(--tone) }
.verdict p { margin: 2px 0 0; font-variant-numeric: tabular-nums }
