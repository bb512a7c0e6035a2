.readings-section { --gap: 0.75rem; }

h2 { margin: 0; }
