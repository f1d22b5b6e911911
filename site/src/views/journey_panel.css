.journey { display: flex; flex-direction: column; gap: 8px }
header { display: flex; align-items: center; justify-content: space-between; gap: 10px }
.outside { display: grid; grid-template-columns: 1fr 1fr; gap: 10px }
ol { flex: 1; display: grid; margin: 0; padding: 0; list-style: none }

.verdict { --tone: var(--success); padding: 8px 12px; border-radius: 10px; background: var(--success-soft); font-size: .875rem; line-height: 1.35 }
.verdict.missed { --tone: var(--destructive); background: var(--destructive-soft) }
.verdict h3 { display: flex; align-items: center; gap: 7px; font-size: .95rem; color: var(--tone) }
.verdict p { margin: 2px 0 0; font-variant-numeric: tabular-nums }

/* A long legend beside this panel can stretch it past the bottom of the window. */
@media (width >= 900px) and (height >= 780px) {
  .verdict { position: sticky; bottom: 8px }
}
