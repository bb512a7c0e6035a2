@import "stet/look";

@palette { color: #2c6a4c; gray: warm }

:root {
  --font-heading: "Iowan Old Style", Charter, Georgia, ui-serif, serif;
  --safe: light-dark(#35805b, #5fb98a);
  --risk: light-dark(#c47f12, #e8ae4a);
  --short: light-dark(#c0432f, #ef7f6b);
  --trial: light-dark(#4a55c7, #9fa8ff);
  --reading: light-dark(#22384a, #cfe3f2);
  --reserve: light-dark(#8a6f4d, #c4a57c);
}

main.flow { max-width: 82rem; }

@media (width > 70rem) {
  .shell > header { padding-inline: max(2.5rem, (100% - 77rem) / 2); }
}

main.flow > .stats { margin-bottom: 1.25rem; }

h1 { font-size: 1.9rem; }

.brand { font-family: var(--font-heading); font-size: 1.1rem; }

.back { display: inline-flex; align-items: center; gap: 0.25rem; font-size: 0.85rem; text-decoration: none; }

.tools { --gap: 0.125rem; flex-wrap: nowrap; }

td small { display: block; color: var(--muted-foreground); }

.fleet .timeline-cell { width: 36%; }

/* The key to a drawing. */
.key {
  display: flex;
  flex-wrap: wrap;
  gap: 0.25rem 1rem;
  margin-block: 0;
  padding: 0;
  color: var(--muted-foreground);
  font-size: 0.8rem;
  list-style: none;

  li { display: flex; align-items: center; gap: 0.4rem; margin: 0; }
  i { flex: none; width: 1.1rem; height: 0.6rem; border-radius: 2px; }
}

/* Two fields side by side. */
.pair {
  display: grid;
  grid-template-columns: repeat(2, minmax(0, 1fr));
  gap: 0.75rem;
  align-items: end;
}

dialog.form-dialog { width: 34rem; }
dialog.form-dialog.wide { width: 58rem; }

/* Rows of a name, a low figure and a high figure, under a row of headings. */
.bounds {
  display: grid;
  grid-template-columns: minmax(0, 1.7fr) repeat(2, minmax(0, 1fr));
  gap: 0.5rem 0.75rem;
  align-items: center;

  > :nth-child(-n + 3) { color: var(--muted-foreground); font-size: 0.8rem; }
  input { width: 100%; min-width: 0; }
}

form input:user-invalid { border-color: var(--short); }
