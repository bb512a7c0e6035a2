.picture {
  display: grid;
  grid-template: ". counts" auto "hours day" 10rem ". months" auto / auto minmax(0, 1fr);
  gap: 0.3rem 0.4rem;
  margin: 0;
  color: var(--muted-foreground);
  font-size: 0.65rem;
}

.counts {
  display: flex;
  grid-area: counts;
  margin: 0;
  padding: 0;
  list-style: none;

  li {
    min-width: 0;
    margin: 0;
    background: var(--muted);
    box-shadow: inset -1px 0 var(--card);
    color: var(--foreground);
    font-size: 0.75rem;
    font-weight: 600;
    text-align: center;
    white-space: nowrap;
  }
}

.hours {
  display: flex;
  flex-direction: column;
  grid-area: hours;
  justify-content: space-between;
  margin-block: -0.5em;
  line-height: 1;
}

.months { display: grid; grid-area: months; grid-template-columns: repeat(12, minmax(0, 1fr)); text-align: center; }

svg {
  grid-area: day;
  width: 100%;
  height: 100%;
  overflow: visible;

  /* The night is shaded, from 18:00 to 06:00. */
  --night: color-mix(in srgb, var(--trial) 9%, transparent);
  background: linear-gradient(var(--night) 25%, transparent 25% 75%, var(--night) 75%);

  path { fill: none; stroke: var(--line); stroke-width: 1.1; vector-effect: non-scaling-stroke; }
}

.alone { --line: var(--safe); }
.shared { --line: var(--risk); }
svg .shared { stroke-width: 1.8; }
.key i { height: 2px; background: var(--line); }
