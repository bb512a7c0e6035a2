textarea { min-height: 9rem; max-height: 35vh; font-family: var(--font-mono, monospace); }

label { grid-template-columns: minmax(0, 1fr); }

.lines { max-height: 25vh; margin: 0; overflow-y: auto; font-size: 0.875rem; }
