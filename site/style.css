@import "stet/look";

@palette { color: #0f766e; gray: cool }

:root {
  --radius: 10px;
  --paper: light-dark(#f3f7f9, #141b21);
  --grid: light-dark(#dfe7ec, #232d36);
  --curve: light-dark(#7c93a3, #5b7385);
}

/* An element with one of these classes has that stage's color as its --tone. */
.stage-mix { --tone: light-dark(#0b8577, #2dd4bf) }
.stage-evaporate { --tone: light-dark(#1673d2, #5ab0ff) }
.stage-chill { --tone: light-dark(#7a3fd8, #b391ff) }
.stage-reheat { --tone: light-dark(#d4500f, #ff9350) }

html, body { background: light-dark(#e9eff2, #0c1014) }
h2 { font-size: 1.05rem }
main { max-width: 1500px; margin-inline: auto; padding: 12px 20px 40px }
.panel { min-width: 0; padding: 14px 16px; border-radius: 14px; background: var(--card); box-shadow: 0 0 0 1px var(--border) }
