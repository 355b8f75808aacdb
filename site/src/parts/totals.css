.balance { display: grid; gap: 0.6rem; align-content: space-between; }
dl { display: flex; flex-wrap: wrap; justify-content: space-between; gap: 0.5rem 1.25rem; }
dt { color: var(--muted-foreground); font-size: 0.8rem; white-space: nowrap; }
dt a { color: inherit; }
dd { font-size: 1.7rem; font-weight: 700; font-variant-numeric: tabular-nums; line-height: 1.2; }

dl > div:not([data-part="all"]) dt::before {
  content: "";
  display: inline-block;
  width: 0.6rem;
  height: 0.6rem;
  margin-right: 0.35rem;
  border-radius: 2px;
  background: var(--tone);
}

dl > div:not([data-part="all"]) dd { font-weight: 400; }
.split-bar { background: var(--rule); }

@media (max-width: 40rem) {
  dl > div { flex: 1 1 40%; }
}
