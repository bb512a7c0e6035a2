.planner { --gap: 0.75rem; max-width: none; }

[role="status"] { --gap: 0.4rem; }
[role="status"]:empty { display: none; }

.pace {
  display: grid;
  grid-template-columns: auto 1fr;
  gap: 0.15rem 1rem;

  output { color: var(--trial); font-weight: 600; text-align: end; }
  input { grid-column: 1 / -1; width: 100%; }
  small { color: var(--muted-foreground); }
  small:last-child { text-align: end; }
}

.days { font-weight: 600; }
