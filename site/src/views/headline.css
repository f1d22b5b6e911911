.headline { display: grid; gap: 7px; padding-block: 10px }
.answer { max-width: none; margin: 0; text-wrap: wrap; font-size: 1.3rem; font-weight: 500; line-height: 1.25; font-variant-numeric: tabular-nums }
.answer b { color: var(--primary-text); font-size: 1.25em; font-weight: 750 }
.badge { margin-inline-start: 8px; vertical-align: middle }
.answer small { display: inline-block; margin-inline-start: 6px; font-size: .85rem; font-weight: 400 }

.bar { display: flex; gap: 2px; height: 12px; border-radius: 6px; overflow: hidden }
.bar span { flex-basis: 0; min-width: 2px; background: var(--tone); transition: flex-grow .2s }
[aria-busy=true] .bar { opacity: .6; transition: opacity 0s .4s }

.legend { display: flex; flex-wrap: wrap; gap: 2px 16px; min-height: 1.5em; margin: 0; padding: 0; list-style: none; font-size: .8rem; font-variant-numeric: tabular-nums }
.legend li { margin: 0; white-space: nowrap }
