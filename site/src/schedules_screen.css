.schedules {
  display: grid;
  grid-template-columns: repeat(auto-fill, minmax(min(23rem, 100%), 1fr));
  gap: 1rem;
  margin-top: 0.75rem;
  padding: 0;
  outline: none;
  list-style: none;

  > li { --gap: 0.75rem; align-content: start; margin: 0; }
  h2, p { margin: 0; }
  .row { flex-wrap: nowrap; align-items: start; justify-content: space-between; }
}
