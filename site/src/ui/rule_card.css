.rule {
  display: flex;
  flex: 1;
  align-items: center;
  gap: 0.75rem;
  min-width: 0;
}

.place {
  display: grid;
  flex: none;
  place-items: center;
  width: 1.9rem;
  height: 1.9rem;
  border-radius: 50%;
  background: var(--tone);
  color: white;
  font: 700 1rem var(--font-mono);
}

.wording { flex: 1; min-width: 0; overflow-wrap: anywhere; }
.wording p { margin: 0; }
.condition { font-weight: 600; }
.effect b { color: var(--tone); }
.effect q { color: var(--faded); font-family: var(--font-heading); font-size: 1.05em; font-style: italic; }
.caution { color: var(--red); font-size: 0.85rem; }
