@import "stet/look";

@palette { color: #0f766e; gray: cool }

:root {
  --radius: 10px;
  --paper: light-dark(#f3f7f9, #141b21);
  --grid: light-dark(#dfe7ec, #232d36);
  --curve: light-dark(#7c93a3, #5b7385);
}

/* An element with one of these classes has that stage's color as its --tone. */
.stage-pretreat { --tone: light-dark(#c2256e, #ff85b8) }
.stage-mix { --tone: light-dark(#0b8577, #2dd4bf) }
.stage-evaporate { --tone: light-dark(#1673d2, #5ab0ff) }
.stage-chill { --tone: light-dark(#7a3fd8, #b391ff) }
.stage-reheat { --tone: light-dark(#d4500f, #ff9350) }

html, body { background: light-dark(#e9eff2, #0c1014) }
h1, h2, h3 { margin: 0 }
h2 { font-size: 1.05rem }
main { max-width: 1500px; margin-inline: auto; padding: 12px 20px 40px; overflow-x: clip }
.panel { min-width: 0; padding: 14px 16px; border-radius: 14px; background: var(--card); box-shadow: 0 0 0 1px var(--border) }

/* The same for treatments. Greens and blues need no chiller or heater. */
.gets-untreated { --tone: light-dark(#6cb52d, #a3e055) }
.gets-mix { --tone: light-dark(#14a596, #22b8a7) }
.gets-evaporate { --tone: light-dark(#49b4f2, #7ccbff) }
.gets-mix_evaporate { --tone: light-dark(#2155c9, #4a80f5) }
.gets-chill { --tone: light-dark(#bb9af5, #d6c2ff) }
.gets-mix_chill { --tone: light-dark(#8440d9, #a06cf5) }
.gets-evaporate_chill { --tone: light-dark(#e256ae, #f27cc6) }
.gets-reheat { --tone: light-dark(#edb018, #f7cb4d) }
.gets-chill_reheat { --tone: light-dark(#e8601c, #ff8445) }
.gets-predry_mix { --tone: light-dark(#96102f, #e02d4b) }
.gets-predry_reheat { --tone: light-dark(#f59482, #ffc4b3) }
.gets-preheat_evaporate { --tone: light-dark(#85601a, #a87c32) }
.gets-unreachable { --tone: light-dark(#30343b, #9299a3) }

.swatch { display: inline-block; flex: none; width: 10px; height: 10px; margin-inline-end: 6px; border-radius: 50%; background: var(--tone) }

@media (width < 600px) {
  main { padding-inline: 8px }
  .panel { padding-inline: 12px }
}
