.chart {
  --tone: var(--safe);
  --gutter: 3.25rem;
  margin: 0;
  font-size: 0.75rem;

  &[data-standing="falls_short"] { --tone: var(--short); }
  &[data-standing="at_risk"] { --tone: var(--risk); }
}

.key {
  justify-content: end;

  .best, .worst { height: 0; border-top: 1px solid var(--tone); }
  .worst { border-top-width: 3px; }
  .tried { height: 0; border-top: 3px dashed var(--trial); }
  .dot { width: 0.65rem; height: 0.65rem; border-radius: 50%; background: var(--tone); }
  .reading { width: 3px; height: 0.8rem; background: var(--reading); }
  .misfit { width: 6px; border-radius: 3px; background: var(--short); }
  .reserve { background: color-mix(in srgb, var(--reserve) 45%, transparent); }
}

.canvas {
  position: relative;
  height: clamp(15rem, 30vw, 21rem);
  margin: 1.75rem 0 1.75rem var(--gutter);
  touch-action: pan-y;

  > * { position: absolute; pointer-events: none; }
  span { position: absolute; white-space: nowrap; }
}

svg {
  inset: 0;
  width: 100%;
  height: 100%;
  overflow: visible;

  polyline { fill: none; stroke: var(--tone); stroke-linejoin: round; vector-effect: non-scaling-stroke; }
  .worst { stroke-width: 2.5; }
  .tried { --tone: var(--trial); stroke-width: 2.5; stroke-dasharray: 6 4; }
  .reading { stroke: var(--reading); stroke-width: 3; stroke-linecap: round; vector-effect: non-scaling-stroke; }
  .misfit { stroke: var(--short); stroke-width: 6; }
  .band { fill: var(--tone); opacity: 0.16; }
  .reserve { fill: var(--reserve); opacity: 0.35; }
}

.level { inset-inline: 0; border-top: 1px solid var(--border); }
.level span { right: calc(100% + 0.5rem); translate: 0 -55%; }
.unit { right: calc(100% + 0.5rem); top: -1.75rem; }
.tick { top: calc(100% + 0.3rem); translate: -50% 0; }
.level span, .unit, .tick { color: var(--muted-foreground); }
.tick.new-year { color: var(--foreground); font-weight: 600; }

.mark { inset-block: 0; border-left: 1px solid var(--foreground); }
.mark span { font-weight: 600; }
.today { border-left: 1px dashed var(--muted-foreground); }
.today span { top: 0.25rem; right: 0.3rem; color: var(--muted-foreground); }
.release span { bottom: 100%; translate: -50% -0.15rem; }
.release.at-edge span { translate: -100% -0.15rem; }

.safe-day {
  width: 0.75rem;
  height: 0.75rem;
  border: 2px solid var(--background);
  border-radius: 50%;
  background: var(--tone);
  box-shadow: 0 0 0 1.5px var(--tone);
  translate: -50% -50%;
}

.readout {
  border-color: var(--muted-foreground);

  span {
    top: 1.75rem;
    left: 0.4rem;
    padding: 0.35rem 0.55rem;
    border: 1px solid var(--border);
    border-radius: var(--radius);
    background: var(--card);
    font-weight: 400;
  }

  b { display: block; }
  &.flipped span { left: auto; right: 0.4rem; }
}

.stints {
  display: flex;
  margin: 0 0 0 var(--gutter);
  padding: 0;
  list-style: none;

  li {
    min-width: 0;
    margin: 0;
    background: var(--muted);
    box-shadow: inset -2px 0 var(--background);
    color: var(--muted-foreground);
    overflow: hidden;
  }

  .recording { background: color-mix(in srgb, var(--primary) 18%, transparent); color: var(--foreground); }
  span { display: block; padding: 0.25rem 0.45rem; overflow: hidden; text-overflow: ellipsis; white-space: nowrap; }
}
