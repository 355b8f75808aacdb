.dates { --gap: 0.4rem; flex-wrap: nowrap; color: var(--muted-foreground); }
input { width: auto; }
