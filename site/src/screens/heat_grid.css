.scroller { margin: 0.25rem -3px; padding: 3px; overflow-x: auto; }

.grid {
  display: grid;
  grid-template-columns: var(--names, 11.5rem) repeat(var(--hours), minmax(1.75rem, 4rem));
  gap: 2px;
}

.line { display: contents; }
.grid button { min-width: 0; min-height: 0; padding: 0; border-radius: 4px; }
.grid button[aria-pressed="true"] { outline: 2px solid var(--direct); }

.corner {
  align-content: end;
  padding: 0 0 1.2rem 0.3rem;
  color: var(--muted-foreground);
  font-size: 0.8rem;
}

.hour {
  display: grid;
  grid-template: 2.75rem auto / 100%;
  gap: 0;
  color: var(--muted-foreground);
  font-size: 0.75rem;
  text-align: center;
}

.hour span { display: flex; align-items: end; height: 100%; }
.hour i { width: 100%; border-radius: 3px 3px 0 0; background: var(--direct); }

.grid .name {
  display: flex;
  align-items: center;
  justify-content: space-between;
  gap: 0.5rem;
  padding-inline: 0.3rem 0.6rem;
  font-size: 0.85rem;
}

.grid .name, .corner { position: sticky; left: -3px; z-index: 1; background: var(--sheet); }
.name > :global(.place) { overflow: hidden; text-overflow: ellipsis; }

.cell {
  display: grid;
  place-items: center;
  height: 1.75rem;
  border-radius: 4px;
  background: var(--paper);
  font-size: 0.72rem;
  font-variant-numeric: tabular-nums;
}

button.cell {
  background: color-mix(in oklab, light-dark(#c2410c, #ff8438) var(--heat), light-dark(#fdf0dc, #2e251c));
}

.cell.hot { color: var(--sheet); font-weight: 700; }
.link { font-size: 0.85rem; }

@media (max-width: 40rem) {
  .grid { --names: 9.5rem; }
}
