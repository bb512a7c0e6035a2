.notice { max-width: none; margin-bottom: 1rem; }
.notice:not(.alert) { color: var(--muted-foreground); font-size: 0.85rem; }
