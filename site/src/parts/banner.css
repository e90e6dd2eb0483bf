.sample { gap: 0 1rem; margin-top: -0.75rem; color: var(--muted-foreground); }
