.timeline {
  --tone: var(--safe);
  position: relative;
  width: 100%;
  min-width: 12rem;
  height: 2.25rem;

  &[data-standing="falls_short"] { --tone: var(--short); }
  &[data-standing="at_risk"] { --tone: var(--risk); }

  > * { position: absolute; }
  .sure, .unsure { top: 1.15rem; height: 0.6rem; }
  .sure { border-radius: 0.3rem 0 0 0.3rem; }
  .today { top: 0.85rem; height: 1.2rem; }
  .release { top: 1.45rem; translate: -50% -50%; }
}

.year {
  inset-block: 0;
  padding-left: 0.25rem;
  border-left: 1px solid var(--border);
  color: var(--muted-foreground);
  font-size: 0.65rem;
  line-height: 1;
}

.sure { background: var(--tone); }

.unsure {
  background: repeating-linear-gradient(-45deg, var(--tone) 0 1.5px, transparent 1.5px 4.5px);
  opacity: 0.75;
}

.today { border-left: 2px solid var(--foreground); }

.release {
  width: 0.75rem;
  height: 0.75rem;
  border: 2px solid var(--foreground);
  background: var(--background);
  rotate: 45deg;
}

.key {
  --tone: var(--safe);

  .today { width: 0; height: 1rem; border-radius: 0; }
  .release { width: 0.65rem; height: 0.65rem; border-radius: 0; }
}

.first-steps {
  display: grid;
  grid-template-columns: repeat(auto-fit, minmax(14rem, 1fr));
  gap: 1rem;
  max-width: none;
  margin-bottom: 1.5rem;
  padding: 0;
  list-style: none;

  li { margin: 0; }
  a { font-weight: 600; }
  p { margin: 0.35rem 0 0; }
}

small.doubt { color: var(--warning); font-weight: 600; }
.doubt :global(svg) { margin-right: 0.25rem; }
