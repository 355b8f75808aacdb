.day-picker { --gap: 0.35rem; flex-wrap: nowrap; }
.day-picker input { width: auto; }
