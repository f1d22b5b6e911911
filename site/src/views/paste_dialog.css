.paste { width: min(38rem, 100vw - 24px) }
form { display: grid; gap: 12px }
p { margin: 0 }
textarea { display: block; width: 100%; height: 10rem; field-sizing: fixed; font: .85rem/1.45 ui-monospace, monospace }
form :global(.drop-zone) { min-width: 0; padding: 0; border: 0 }
form :global(.drop-zone.dropping) { outline: 2px dashed var(--primary); outline-offset: 3px }
.file { display: flex; align-items: center; justify-content: center; gap: 8px; height: 10rem; border-radius: var(--radius); background: var(--muted); overflow-wrap: anywhere }
.choices { display: grid; grid-template-columns: repeat(auto-fit, minmax(13rem, 1fr)); gap: 12px }
.findings { display: grid; gap: 4px; min-height: 1.5em; font-size: .9rem }
ul { margin: 0 }
li { margin: 0 }
footer { display: flex; flex-wrap: wrap; gap: 8px }
.end { margin-inline-start: auto }
