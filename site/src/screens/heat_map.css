section { display: grid; grid-template-columns: minmax(0, 1fr); gap: 0.4rem; }

button.circle {
  display: grid;
  place-content: center;
  width: 3.25rem;
  height: 3.25rem;
  padding: 0;
  border-radius: 50%;
}

button.circle[aria-pressed="true"] { box-shadow: inset 0 0 0 2px var(--direct); }

i {
  display: grid;
  place-content: center;
  min-width: 5px;
  min-height: 5px;
  border-radius: 50%;
  background: #ffb066;
  box-shadow: 0 0 0 2px var(--direct);
  color: #2b2926;
  font-size: 0.72rem;
  font-style: normal;
  font-weight: 700;
}
