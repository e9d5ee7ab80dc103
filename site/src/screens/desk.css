main {
  display: grid;
  grid-template-columns: minmax(0, 1fr) minmax(0, 1.08fr);
  gap: 1.75rem 2.25rem;
  align-items: start;
}

.column { display: grid; grid-template-columns: minmax(0, 1fr); gap: 1.5rem; }

h1 { margin: 0; color: var(--paper); font-size: clamp(2.3rem, 4vw, 3.4rem); line-height: 1; }
h1 em { color: var(--yellow); }
hgroup p { margin-top: 0.7rem; color: var(--paper); font-size: 1.1rem; }

.leaving { display: flex; flex-wrap: wrap; align-items: end; gap: 1rem; }
.leaving label { flex: 0 1 11rem; color: var(--paper); }
.leaving input { height: 2.9rem; border: 2px solid var(--ink); background: var(--paper); color: var(--ink); }

.samples { margin: 0; padding: 0; list-style: none; }

.samples li {
  display: flex;
  align-items: center;
  justify-content: space-between;
  gap: 0.3rem 1rem;
  padding: 0.55rem 1rem;
}

.samples li + li { border-top: 1px solid var(--line); }
.samples p { margin: 0; }
.samples b { display: block; }

@media (width < 56rem) {
  main { grid-template-columns: minmax(0, 1fr); }
  .samples li { flex-direction: column; align-items: start; }
}
