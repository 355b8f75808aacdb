.fault-icon {
  display: inline-grid;
  flex: none;
  place-items: center;
  width: 1.6em;
  height: 1.6em;
  border-radius: 0.45em;
  background: var(--tone);
  color: var(--sheet);
}

.fault-icon :global(svg) { width: 1.05em; height: 1.05em; }

.place { white-space: nowrap; }

.place i {
  display: inline-block;
  width: 0.5em;
  height: 0.5em;
  margin-left: 0.2em;
  border-radius: 50%;
  vertical-align: 0.08em;
}

.place i:first-of-type { margin-left: 0.45em; }

.minute-bar { display: flex; height: 1rem; border-radius: 3px; overflow: hidden; }
.minute-bar i { flex-basis: 0; background: var(--tone); }
.minute-bar .passed { background: color-mix(in srgb, var(--tone) 55%, var(--sheet)); }
