h1 :global(.badge) { font-family: var(--font-sans); letter-spacing: 0; vertical-align: middle; }

.verdict, .doubt { max-width: none; }

.dates dd {
  color: var(--foreground);
  font-family: var(--font-heading);
  font-size: 1.25rem;
  font-weight: 600;
  line-height: 1.35;

  small {
    display: inline-block;
    width: 2.6rem;
    color: var(--muted-foreground);
    font: 400 0.8rem var(--font-sans);
    letter-spacing: 0;
  }
}

.bench {
  display: grid;
  grid-template: "chart planner" auto "details planner" 1fr / minmax(0, 1fr) 23rem;
  gap: 2rem 2.5rem;
  align-items: start;
}

.side { --gap: 2rem; grid-area: planner; }
.details { --gap: 2rem; grid-area: details; }

/* In one column, the offers go between the chart and the planner. */
@media (width < 62rem) {
  .bench { grid-template: none / minmax(0, 1fr); }
  .side, .details { display: contents; }
  .bench :global(.chart), .bench :global(.offers) { order: -1; }
}
