.entries { display: grid; gap: 0.5rem; margin: 0; padding: 0; outline: none; list-style: none; }

.entries li {
  display: grid;
  grid-template-columns: repeat(2, minmax(0, 1.25fr)) repeat(2, minmax(0, 1.1fr)) minmax(0, 0.9fr) auto;
  gap: 0.5rem 0.75rem;
  align-items: end;
  margin: 0;
  padding: 0.6rem 0.75rem;
  border-radius: var(--radius);
  background: var(--muted);

  @media (width < 48rem) { grid-template-columns: repeat(2, minmax(0, 1fr)); }
  > button { justify-self: end; }
}

.entries label { font-size: 0.8rem; white-space: nowrap; }
.entries :is(input, select) { width: 100%; min-width: 0; }
.day { display: grid; grid-template-columns: minmax(0, 1fr) 2.9rem; gap: 0.25rem; align-items: end; }
