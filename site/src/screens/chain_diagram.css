.chain { --names: 9.5rem; --end: 2rem; margin-inline: -0.5rem; }

.axis {
  position: relative;
  height: 1.3rem;
  margin: 0 var(--end) 0 var(--names);
  color: var(--muted-foreground);
  font-size: 0.75rem;
}

.axis span { position: absolute; translate: -50%; white-space: nowrap; }

.rows { position: relative; }

svg {
  position: absolute;
  left: var(--names);
  width: calc(100% - var(--names) - var(--end));
  height: 100%;
  overflow: visible;
  pointer-events: none;
}

path { fill: none; vector-effect: non-scaling-stroke; }
.tick { stroke: var(--rule); }
.wire { stroke: var(--unexplained); stroke-width: 1.25; }
.wire.near { stroke: var(--direct); stroke-width: 2; }

.delay {
  display: grid;
  grid-template-columns: var(--names) minmax(0, 1fr);
  align-items: center;
  height: 1.75rem;
  padding-right: var(--end);
  border-radius: 6px;
  color: inherit;
  text-decoration: none;
}

.delay:hover { background: var(--paper); }
.delay[aria-current] { background: var(--picked); }

.who {
  padding-inline: 0.5rem;
  overflow: hidden;
  color: var(--muted-foreground);
  font-size: 0.85rem;
  text-overflow: ellipsis;
  white-space: nowrap;
}

.who strong { color: var(--direct); }

.track { position: relative; height: 1rem; }
.bar { position: absolute; min-width: 3px; }

.bar b {
  position: absolute;
  top: 0;
  left: calc(100% + 0.3rem);
  font-size: 0.8rem;
  line-height: 1rem;
}

.blocks .bar::after {
  content: "";
  position: absolute;
  inset: 0;
  background: linear-gradient(90deg, transparent calc(100% - 1px), var(--sheet) 0) 0 / calc(100% / var(--minutes)) 100%;
  pointer-events: none;
}

@media (max-width: 40rem) {
  .chain { --names: 6.5rem; --end: 1.6rem; }
  .axis { font-size: 0.65rem; }
  .blocks .bar::after { display: none; }
}
