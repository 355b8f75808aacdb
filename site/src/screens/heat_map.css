section { display: grid; grid-template-columns: minmax(0, 1fr); gap: 0.4rem; }
button.station { display: grid; place-content: center; width: 3.25rem; height: 3.25rem; padding: 0; border-radius: 50%; }
button.station[aria-pressed="true"] { box-shadow: inset 0 0 0 2px var(--direct); }

i {
  display: grid;
  place-content: center;
  border-radius: 50%;
  background: light-dark(#c2410c, #ff8438);
  box-shadow: 0 0 0 2px var(--sheet);
  color: var(--sheet);
  font-size: 0.72rem;
  font-style: normal;
  font-weight: 700;
}
