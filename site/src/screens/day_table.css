.traced-to {
  display: inline-flex;
  align-items: center;
  gap: 0.4rem;
  font-weight: 600;
  vertical-align: middle;
}

.traced-to.passed { color: var(--muted-foreground); font-weight: 400; }
.traced-to.passed > :global(svg) { margin-inline: 0.4rem 0.05rem; color: var(--tone); }
.hint { display: inline-flex; color: var(--primary-text); }
.day-table { max-height: max(20rem, 100dvh - 19rem); }
a { scroll-margin-block: 3.5rem 1rem; }

/* A phone has room only for the icons. */
@media (max-width: 40rem) {
  .words { position: absolute; width: 1px; overflow: hidden; clip-path: inset(50%); }
  .day-table :global(:is(th, td)) { padding-inline: 0.35rem; }
  .day-table :global(:is(th, td):first-child) { padding-left: 0.75rem; }
}
