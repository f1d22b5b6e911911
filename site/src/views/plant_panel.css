.plant { display: grid; align-content: start; gap: 10px }
.pairs { display: grid; grid-template-columns: 1fr 1fr; gap: 10px; margin-bottom: 12px }
label { min-width: 0; gap: 3px; font-size: .8rem; font-weight: 500; color: var(--muted-foreground) }
select { width: 100%; min-width: 0; color: var(--foreground); font-size: .8rem; text-overflow: ellipsis }
button { justify-self: start }
