.left { display: inline-flex; flex-wrap: wrap; align-items: center; gap: 0.25rem 0.75rem; }

.gauge {
  position: relative;
  display: flex;
  width: 5.5rem;
  height: 1.05rem;
  margin-right: 0.25rem;
  padding: 1.5px;
  border: 1.5px solid var(--muted-foreground);
  border-radius: 3px;

  i { background: var(--safe); }
  i + i { opacity: 0.35; }

  &::after {
    position: absolute;
    inset: 25% auto 25% 100%;
    width: 4px;
    background: var(--muted-foreground);
    content: "";
  }
}
