.name, .harm { display: inline-flex; align-items: center; gap: 0.5rem; vertical-align: middle; }
.name small { color: var(--primary-text); font-weight: 600; }
.track { width: clamp(5rem, 12vw, 11rem); }
.harm strong { min-width: 2.6em; }

@media (max-width: 40rem) {
  .faults { padding-inline: 0.75rem; }
}
