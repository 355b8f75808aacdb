.settings { gap: 0.5rem 1.5rem; color: var(--muted-foreground); }
.charts { display: grid; grid-template-columns: minmax(0, 1fr); gap: 1rem; }
.detail { position: sticky; top: 4.25rem; }
.figures { display: flex; justify-content: space-between; gap: 0.75rem; }
dt { color: var(--muted-foreground); font-size: 0.8rem; }
dd { font-size: 1.7rem; font-weight: 700; line-height: 1.2; }

@media (max-width: 40rem) {
  .figures { flex-wrap: wrap; }
  .figures > div { flex: 1 1 0; max-width: max-content; }
}
