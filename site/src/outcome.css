.outcome :global(p) { margin: 0.15rem 0 0; }
