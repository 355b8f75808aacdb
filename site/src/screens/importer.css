:global(dialog.preview) { width: 44rem; }
.parts { display: grid; grid-template-columns: minmax(0, 1fr); gap: 0.75rem; }
h2 { margin: 0; }
dl { display: flex; flex-wrap: wrap; gap: 0.5rem 2.5rem; }
dt { color: var(--muted-foreground); font-size: 0.8rem; }
dd { font-size: 1.7rem; font-weight: 700; font-variant-numeric: tabular-nums; line-height: 1.2; }
.remarks { max-height: 40dvh; }
.remarks :global(td) { padding-block: 0.45rem; }
.remarks :global(:is(th, td):first-child) { width: 1%; padding-right: 1rem; }
