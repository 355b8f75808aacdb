.fields { display: grid; grid-template-columns: repeat(4, minmax(0, 1fr)); gap: 0.85rem; }
.two { grid-column: span 2; }
.four { grid-column: 1 / -1; }

@media (max-width: 40rem) {
  .fields { grid-template-columns: repeat(2, minmax(0, 1fr)); }
}
