section {
  display: grid;
  grid-template-columns: minmax(0, 1fr);
  gap: 0.5rem;
  align-content: start;
  outline: 0;
}

ul { display: grid; gap: 0.35rem; margin: 0; padding: 0; list-style: none; }
ul:empty { display: none; }

li {
  display: flex;
  align-items: center;
  gap: 0.25rem;
  padding: 0.4rem 0.35rem 0.4rem 0.7rem;
  border: 1px solid var(--rule);
  border-radius: 8px;
}

li > div { flex: 1; min-width: 0; overflow-wrap: anywhere; }
.links small { display: block; color: var(--muted-foreground); }
.links li { background: var(--paper); }
.suggestions li { border: 1px dashed var(--unexplained); }
.accept { background: var(--direct); color: var(--sheet); }
.own { gap: 0.1rem; font-size: 0.85rem; font-weight: 400; }
.link { justify-self: start; font-size: 0.85rem; }
