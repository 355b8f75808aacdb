small { display: block; color: var(--muted-foreground); }
