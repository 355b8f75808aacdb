header, .cases :is(a, input, button) { scroll-margin-top: 10rem; }

/* Its buttons stay in reach all the way down the list. */
.bar {
  position: sticky;
  top: 3.25rem;
  z-index: 1;
  display: flex;
  flex-wrap: wrap;
  align-items: center;
  gap: 0.5rem;
  padding: 0.75rem 1rem;
  border-bottom: 1px solid var(--rule);
  background: var(--sheet);
}

.bar h2 { flex: 1 1 12rem; }
ol, ul { margin: 0; padding: 0; list-style: none; }
small { display: block; color: var(--muted-foreground); }

.cases > li {
  display: grid;
  grid-template-columns: minmax(0, 18rem) minmax(0, 1fr);
  gap: 0.5rem 1rem;
  margin: 0;
  padding: 0.75rem 1rem;
}

.cases > li + li, .pages { border-top: 1px solid var(--rule); }
.effect { overflow-wrap: anywhere; }
.effect .name { color: inherit; font-weight: 600; }
.effect :global(.place) { white-space: normal; }

ul {
  display: grid;
  grid-template-columns: repeat(auto-fill, minmax(min(21rem, 100%), 1fr));
  gap: 0.35rem;
}

.offer {
  display: flex;
  align-items: center;
  margin: 0;
  padding-right: 0.35rem;
  border: 1px dashed var(--unexplained);
  border-radius: 8px;
}

.offer:has(:checked) { border: 1px solid var(--knock-on); background: var(--picked); }

.offer label {
  display: flex;
  flex: 1;
  align-items: center;
  gap: 0.6rem;
  min-width: 0;
  padding: 0.4rem 0.7rem;
  font-weight: 400;
  overflow-wrap: anywhere;
  cursor: pointer;
}

.offer input { flex: none; }
.pages { display: flex; justify-content: center; padding: 0.6rem; }

@media (max-width: 48rem) {
  .cases > li { grid-template-columns: minmax(0, 1fr); }
}
