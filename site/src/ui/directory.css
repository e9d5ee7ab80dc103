.directory { display: grid; gap: 0.6rem; margin: 0; padding: 0.8rem 1rem; list-style: none; }
.directory li { display: flex; align-items: center; gap: 0.75rem; margin: 0; }
.directory :global(.avatar) { width: 2.6rem; height: 2.6rem; }
.directory p { margin: 0; line-height: 1.35; }
.directory small { color: var(--faded); }
.hint { border-top: 1px solid var(--line); }

.goodwill { display: grid; flex: none; justify-items: end; min-width: 3.2rem; margin-inline-start: auto; }
.goodwill small { color: var(--tone); font-weight: 700; white-space: nowrap; }
