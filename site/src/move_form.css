.clear { grid-column: -2; justify-self: start; }

/* A move's outcome has no headline. */
[role="status"] :global(.outcome p:first-child) { margin-top: 0; }
