/* A handle has no size, and sits just on its point. Its button is --dx and --dy away from that.
   chart/placing.stet chooses those, and knows the sizes here. */
.handle { position: absolute; --size: 30px }

button {
  position: absolute;
  z-index: 1;
  display: grid;
  place-items: center;
  width: var(--size);
  height: var(--size);
  min-height: 0;
  padding: 0;
  translate: calc(var(--dx) - 50%) calc(var(--dy) - 50%);
  border-radius: 50%;
  color: var(--card);
  background: var(--tone);
  box-shadow: 0 0 0 2px var(--card), 0 2px 6px #0005;
  cursor: grab;
  touch-action: none;
}

button::before { content: ""; position: absolute; inset: -5px }
button:hover, .held button { box-shadow: 0 0 0 2px var(--card), 0 0 0 6px color-mix(in srgb, var(--tone) 35%, transparent) }
.held button { cursor: grabbing }

.outside { --tone: var(--foreground) }
.returned { --tone: var(--muted-foreground) }
.returned button { cursor: ew-resize }

/* A pin's stalk runs from its point to its button. */
.pin { --size: 26px }
.pin::before, .pin::after { content: ""; position: absolute; pointer-events: none }
.pin:not(.idle)::before { top: -1px; width: hypot(var(--dx), var(--dy)); height: 2px; background: var(--tone); rotate: atan2(var(--dy), var(--dx)); transform-origin: 0 50% }
.pin:not(.idle)::after { inset: -6px; border: 3px solid var(--tone); border-radius: 50%; background: var(--card) }
.idle button { --size: 22px; color: var(--tone); background: var(--card); border: 1.5px dashed var(--tone); font-size: .75rem; box-shadow: none }

.edge { --tone: var(--foreground) }
.edge button { width: 22px; height: 9px; border: 2px solid var(--tone); border-radius: 5px; background: var(--card); cursor: ns-resize }
.edge button::before { inset: -10px -6px }
.upright button { rotate: 90deg; cursor: ew-resize }
.slanted button { rotate: -28deg }

.name {
  position: absolute;
  display: grid;
  justify-content: center;
  border-radius: 5px;
  background: color-mix(in srgb, var(--card) 88%, transparent);
  color: var(--tone);
  font-size: 12px;
  font-weight: 650;
  line-height: 16px;
  pointer-events: none;
}

.reading {
  display: none;
  position: absolute;
  z-index: 2;
  bottom: calc(38px - min(var(--dy), 0px));
  left: -14px;
  padding: 4px 9px;
  border-radius: 7px;
  background: var(--foreground);
  color: var(--card);
  font-size: .8rem;
  white-space: nowrap;
  pointer-events: none;
}

.reading b { display: block }
.edge .reading { bottom: calc(18px - min(var(--dy), 0px)) }
.near-right .reading { left: auto; right: -14px }
.near-top .reading { bottom: auto; top: calc(38px + max(var(--dy), 0px)) }
.held .reading, button:is(:hover, :focus-visible) + .reading { display: block }
