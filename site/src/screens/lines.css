.line {
  display: grid;
  grid-template-columns: minmax(0, 1fr) auto;
  align-items: center;
  gap: 0.5rem 1rem;
}

textarea { min-height: 9rem; max-height: 40dvh; }

@media (max-width: 40rem) {
  .line { grid-template-columns: minmax(0, 1fr); }
}
