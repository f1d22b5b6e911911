.masthead { display: flex; flex-wrap: wrap; align-items: center; justify-content: space-between; gap: 8px 20px; margin-bottom: 12px }
.masthead .row { --gap: 8px; flex-wrap: nowrap; min-width: 0 }
h1 { display: flex; align-items: center; gap: 9px; font-size: 1.25rem }
h1 :global(svg) { color: var(--primary-text) }

.bench { display: grid; grid-template-columns: minmax(0, 1fr) 370px; gap: 14px }
.overview { display: grid; grid-template-rows: auto 1fr; gap: 14px; min-width: 0 }
#chart { display: grid; grid-template-rows: 1fr auto; gap: 4px }

@media (width < 900px) {
  .bench { grid-template-columns: minmax(0, 1fr) }
}
