h2 { margin-bottom: 0.75rem; }
p, label { overflow-wrap: anywhere; }
fieldset { display: grid; grid-template-columns: minmax(0, 1fr); gap: 0.35rem; }

label {
  display: flex;
  align-items: center;
  gap: 0.6rem;
  padding: 0.6rem 0.7rem;
  border: 1px solid var(--rule);
  border-radius: 8px;
  font-weight: 400;
  cursor: pointer;
}

label:has(:checked) { border-color: var(--knock-on); background: var(--picked); }
label :global(.place) { flex: 1; min-width: 0; white-space: normal; }
input, .time, .minutes { flex: none; }
.minutes { color: var(--muted-foreground); }
