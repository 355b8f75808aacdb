.days { display: flex; height: 3.2rem; }

button {
  display: flex;
  flex: 1;
  align-items: end;
  min-width: 0;
  min-height: 0;
  padding: 0 1.5px;
  border-radius: 0;
}

i {
  width: 100%;
  min-height: 2px;
  border-radius: 2px 2px 0 0;
  background: color-mix(in srgb, var(--unexplained) 45%, var(--sheet));
}

button:hover i { background: var(--unexplained); }
button[aria-pressed="true"] i { background: var(--direct); }
