.offers { --gap: 0.75rem; outline: none; }

ul {
  display: grid;
  grid-template-columns: repeat(auto-fill, minmax(14.5rem, 1fr));
  gap: 0.75rem;
  margin: 0;
  padding: 0;
  list-style: none;
}

li { display: flex; flex-direction: column; align-items: start; gap: 0.2rem; margin: 0; padding: 0.9rem; }
li > * { margin: 0; }
li p { font-size: 0.85rem; }
li.tried { border-color: var(--trial); box-shadow: 0 0 0 1px var(--trial); }
h3 { font-size: 0.9rem; }
li p:last-of-type { margin-bottom: 0.5rem; }
li button { margin-top: auto; }
