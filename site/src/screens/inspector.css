header { display: flex; align-items: start; gap: 0.25rem; }
hgroup { flex: 1; min-width: 0; overflow-wrap: anywhere; }
h2 { font-size: 1.25rem; }
.facts { display: flex; flex-wrap: wrap; gap: 0 1rem; color: var(--muted-foreground); }
.facts :global(.place) { white-space: normal; }
.note { font-style: italic; white-space: pre-line; }

.story { padding-block: 0.85rem; border-block: 1px solid var(--rule); }
.wake { color: var(--primary-text); font-weight: 600; }

.halves { display: grid; grid-template-columns: minmax(0, 4fr) minmax(0, 3fr); gap: 1rem 1.5rem; }
section { display: grid; gap: 0.5rem; align-content: start; }
.origins { display: grid; gap: 0.5rem; margin: 0; padding: 0; list-style: none; }
.origins li { display: flex; align-items: center; gap: 0.6rem; }
.origins li > div { flex: 1; min-width: 0; overflow-wrap: anywhere; }
.origins small { display: block; color: var(--muted-foreground); }

@media (max-width: 40rem) {
  .halves { grid-template-columns: minmax(0, 1fr); }
}
