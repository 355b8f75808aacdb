.day-picker { --gap: 0.35rem; }
.day-picker input { width: auto; }

.list-and-detail {
  display: grid;
  grid-template-columns: minmax(36rem, 4fr) minmax(0, 5fr);
  gap: 1rem;
  align-items: start;
}

@media (max-width: 70rem) {
  .list-and-detail { grid-template-columns: minmax(0, 1fr); }
}

/* Today has no room beside the day, so it shares the next row with "Log a delay". */
@media (width < 22.5rem) {
  .day-picker { display: contents; }
}
