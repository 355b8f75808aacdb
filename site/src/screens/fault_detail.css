h2 { display: flex; align-items: center; gap: 0.5rem; }
.history { display: flex; gap: 2px; height: 5rem; margin-top: 0.5rem; border-bottom: 1px solid var(--rule); }
.history span { display: flex; flex: 1; align-items: end; }
.history i { width: 100%; border-radius: 2px 2px 0 0; background: var(--knock-on); }
.history span:hover i { background: var(--direct); }
