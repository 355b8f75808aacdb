.strip { display: flex; align-items: start; gap: 0.25rem; min-width: 0; }

h3 {
  flex: none;
  width: 4.5rem;
  margin-top: 0.85rem;
  padding: 0.15rem 0.4rem;
  overflow: hidden;
  border-radius: 1rem;
  background: var(--line);
  color: #fff;
  font-size: 0.8rem;
  text-align: center;
  text-overflow: ellipsis;
}

ol { display: flex; flex: 1; margin: 0; padding: 0; overflow-x: auto; list-style: none; }
li { flex: 1 0 4.75rem; margin: 0; text-align: center; }

.stop {
  --from: 0%;
  --to: 100%;
  display: grid;
  place-items: center;
  height: 3.25rem;
  background: linear-gradient(90deg, transparent var(--from), var(--line) 0 var(--to), transparent 0) center / 100% 6px no-repeat;
}

li:first-child .stop { --from: 50%; }
li:last-child .stop { --to: 50%; }

.stop::before {
  content: "";
  width: 0.9rem;
  height: 0.9rem;
  border: 3px solid var(--line);
  border-radius: 50%;
  background: var(--sheet);
}

.stop::before, .stop > :global(*) { grid-area: 1 / 1; box-sizing: border-box; }
.stop:has(:global(button))::before { display: none; }
.station { display: block; font-size: 0.78rem; line-height: 1.15; overflow-wrap: anywhere; }

@media (max-width: 40rem) {
  .strip { display: block; }
}
