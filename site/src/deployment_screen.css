.back { display: inline-flex; align-items: center; gap: 0.25rem; font-size: 0.85rem; text-decoration: none; }

h1 :global(.badge) { font-family: var(--font-sans); letter-spacing: 0; vertical-align: middle; }

.verdict { max-width: none; }

.dates dd {
  color: var(--foreground);
  font-family: var(--font-heading);
  font-size: 1.25rem;
  font-weight: 600;
  line-height: 1.35;

  small {
    display: inline-block;
    width: 2.6rem;
    color: var(--muted-foreground);
    font: 400 0.8rem var(--font-sans);
    letter-spacing: 0;
  }
}
