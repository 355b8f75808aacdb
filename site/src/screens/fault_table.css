.name, .harm { display: inline-flex; align-items: center; gap: 0.5rem; vertical-align: middle; }
.name small { color: var(--primary-text); font-weight: 600; }
.track { width: clamp(4rem, 32vw - 19rem, 11rem); }
.harm strong { min-width: 2.6em; }

@media (min-width: 40.01rem) {
  .faults :global(:is(th, td):not(:first-child, :last-child)) { padding-inline: 0.4rem; }
}
