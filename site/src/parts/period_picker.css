.dates { --gap: 0.4rem; color: var(--muted-foreground); }
input { width: auto; }
