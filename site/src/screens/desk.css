main {
  display: grid;
  grid-template-columns: minmax(0, 1fr) minmax(0, 1.08fr);
  gap: 1.75rem 2.25rem;
  align-items: start;
}

.column { display: grid; grid-template-columns: minmax(0, 1fr); gap: 1.5rem; }

hgroup p { margin-top: 0.7rem; color: var(--paper); font-size: 1.1rem; }

.memo { margin: 0; padding: 0.9rem 1.1rem; font: italic 1.15rem/1.35 var(--font-heading); }

.leaving { display: flex; flex-wrap: wrap; align-items: end; gap: 1rem; }
.leaving label { flex: 0 1 11rem; color: var(--paper); }
.leaving input { height: 2.9rem; border: 2px solid var(--ink); background: var(--paper); color: var(--ink); }
.leaving input:disabled { background: var(--manila); opacity: 1; }

.samples { margin: 0; padding: 0; list-style: none; }

.samples li {
  display: flex;
  align-items: center;
  justify-content: space-between;
  gap: 0.3rem 1rem;
  padding: 0.55rem 1rem;
}

.samples li + li { border-top: 1px solid var(--line); }
.samples p { margin: 0; }
.samples b { display: block; }

.notes {
  display: grid;
  grid-template-columns: repeat(auto-fit, minmax(10rem, 1fr));
  gap: 1rem;
  margin: 0;
  padding: 0;
  list-style: none;
}

.notes li {
  margin: 0;
  padding: 1rem;
  background: #ffe88f;
  box-shadow: 3px 4px 0 #10262a59;
  font: italic 1.1rem/1.3 var(--font-heading);
  rotate: -1.5deg;
}

.notes li:nth-child(2) { background: #ffc9c0; rotate: 1deg; }
.notes li:nth-child(3) { background: #c8ecd0; rotate: -0.5deg; }

@media (width < 56rem) {
  /* In one column, the rules have to come before the button that leaves. */
  main { grid-template-columns: minmax(0, 1fr); }
  .column { display: contents; }
  .early { order: -1; }
  .late { order: 1; }
  .samples li { flex-direction: column; align-items: start; }
}
