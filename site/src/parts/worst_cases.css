ul { margin: -0.5rem -0.5rem 0; padding: 0; list-style: none; }

.case {
  display: flex;
  align-items: center;
  gap: 0.75rem;
  padding: 0.3rem 0.5rem;
  border-radius: 6px;
  color: inherit;
  text-decoration: none;
}

.case:hover { background: var(--picked); }
div { flex: 1; min-width: 0; overflow-wrap: anywhere; }
small { display: block; color: var(--muted-foreground); }
span { color: var(--muted-foreground); font-variant-numeric: tabular-nums; white-space: nowrap; }
strong { color: var(--direct); }
