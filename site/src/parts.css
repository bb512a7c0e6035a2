.periods { margin: 0; padding-left: 1.1rem; color: var(--muted-foreground); font-size: 0.8rem; list-style: disc; }
.periods li { margin: 0; }
