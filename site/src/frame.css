.shell > header {
  color-scheme: dark;
  border: 0;
  background:
    linear-gradient(90deg, #d9382c 33.3%, #1f6fd0 0 66.6%, #12894e 0) bottom / 100% 3px no-repeat,
    #1b1917;
  color: #f5f2ec;
  padding-inline: max(1.5rem, 50% - 43.5rem);
}

.tools { --gap: 0.1rem; flex-wrap: nowrap; }

/* Where there's no room for the name, it wraps to a second row, which is out of sight. */
.brand {
  flex: 1 1 0;
  flex-wrap: wrap;
  min-width: 1.7em;
  max-width: max-content;
  max-height: 1.7em;
  overflow: clip;
  white-space: nowrap;
}

.brand :global(svg) { background: #e8590c; color: #fff; }

main {
  display: grid;
  grid-template-columns: minmax(0, 1fr);
  align-content: start;
  gap: 1rem;
  box-sizing: border-box;
  width: 100%;
  max-width: 90rem;
  margin-inline: auto;
  padding: 1rem 1.5rem 3rem;
}

.sample-notice {
  display: flex;
  flex-wrap: wrap;
  gap: 0 0.75rem;
  color: var(--muted-foreground);
  font-size: 0.85rem;
}

/* On a tablet the nav is still in the bar, which has no room for its icons. Touch enlarges it. */
@media (48rem < width < 64rem), (48rem < width <= 70rem) and (pointer: coarse) {
  .shell > header { column-gap: 0.5rem; }
  nav { flex: none; }
  nav a { padding-inline: 0.4rem; }
  nav :global(svg) { display: none; }
}

@media (max-width: 40rem) {
  main, .shell > header { padding-inline: 0.75rem; }
}
