/* A handle has no size, and sits just on its point. Its button is --dx and --dy away from that. */
.handle { position: absolute; --dx: 0px; --dy: 0px; --size: 30px }

button {
  position: absolute;
  display: grid;
  place-items: center;
  width: var(--size);
  height: var(--size);
  min-height: 0;
  padding: 0;
  translate: calc(var(--dx) - 50%) calc(var(--dy) - 50%);
  border-radius: 50%;
  color: var(--card);
  background: var(--tone);
  box-shadow: 0 0 0 2px var(--card), 0 2px 6px #0005;
  cursor: grab;
  touch-action: none;
}

button::before { content: ""; position: absolute; inset: -5px }
button:hover, .held button { box-shadow: 0 0 0 2px var(--card), 0 0 0 6px color-mix(in srgb, var(--tone) 35%, transparent) }
.held button { cursor: grabbing }

.outside { --tone: var(--foreground) }
.returned { --tone: var(--muted-foreground); --dy: 70px; --turn: 90deg; --stalk: 60px }
.returned.near-bottom { --dy: -70px; --turn: -90deg }
.returned button { cursor: ew-resize }

/* An idle stage's point is the one before it, so each stands off in a direction of its own. */
.pin { --size: 26px }
.stage-pretreat { --dx: 0px; --dy: -44px; --turn: -90deg; --stalk: 34px }
.stage-mix { --dx: -24px; --dy: 24px; --turn: 135deg }
.stage-evaporate { --dx: 24px; --dy: -24px; --turn: -45deg }
.stage-chill { --dx: -24px; --dy: -24px; --turn: -135deg }
.stage-reheat { --dx: 24px; --dy: 24px; --turn: 45deg }
.pin::before, .pin::after { content: ""; position: absolute; pointer-events: none }
.pin:not(.idle)::before { top: -1px; width: var(--stalk, 24px); height: 2px; background: var(--tone); rotate: var(--turn); transform-origin: 0 50% }
.pin:not(.idle)::after { inset: -6px; border: 3px solid var(--tone); border-radius: 50%; background: var(--card) }
.idle button { --size: 22px; color: var(--tone); background: var(--card); border: 1.5px dashed var(--tone); font-size: .75rem; box-shadow: none }

.edge { --tone: var(--foreground) }
.edge button { width: 22px; height: 9px; border: 2px solid var(--tone); border-radius: 5px; background: var(--card); cursor: ns-resize }
.edge button::before { inset: -10px -6px }
.upright button { rotate: 90deg; cursor: ew-resize }
.slanted button { rotate: -28deg }

.name {
  position: absolute;
  top: calc(100% + 3px);
  padding: 0 5px;
  border-radius: 5px;
  background: color-mix(in srgb, var(--card) 88%, transparent);
  color: var(--tone);
  font-size: .75rem;
  font-weight: 650;
  line-height: 1.35;
  pointer-events: none;
}

.outside:not(.at-right) .name { top: auto; left: calc(100% + 5px) }
:is(.stage-pretreat, .stage-evaporate, .stage-chill, .returned.near-bottom) .name { top: auto; bottom: calc(100% + 3px) }
.idle .name { display: none }

.reading {
  display: none;
  position: absolute;
  z-index: 2;
  bottom: 62px;
  left: -14px;
  padding: 4px 9px;
  border-radius: 7px;
  background: var(--foreground);
  color: var(--card);
  font-size: .8rem;
  white-space: nowrap;
  pointer-events: none;
}

.reading b { display: block }
.edge .reading { bottom: 18px }
.returned:not(.near-bottom) .reading { bottom: 16px }
.returned.near-bottom .reading { bottom: 110px }
.near-right .reading { left: auto; right: -14px }
.near-top .reading { bottom: auto; top: 62px }
.held .reading, button:is(:hover, :focus-visible) + .reading { display: block }
