.day-picker { --gap: 0.35rem; flex-wrap: nowrap; }
.day-picker input { width: auto; }

.spread {
  display: grid;
  grid-template-columns: minmax(36rem, 4fr) minmax(0, 5fr);
  gap: 1rem;
  align-items: start;
}

@media (max-width: 70rem) {
  .spread { grid-template-columns: minmax(0, 1fr); }
}
