main {
  display: grid;
  grid-template-columns: minmax(0, 1fr) minmax(0, 1.15fr);
  gap: 1.75rem 2.25rem;
}

.welcome { align-self: center; color: var(--paper); overflow-wrap: anywhere; }
.welcome p { margin: 1rem 0 1.5rem; font-size: 1.15rem; }

.records { grid-column: 1 / -1; }
.records :global([role="tablist"]) { flex-wrap: wrap; row-gap: 0; margin: 0; padding-inline: 1rem; }
.records :global([role="tab"]) { height: 2.8rem; font-weight: 700; }
.panel { margin: 0; padding: 1rem; }
.panel :global(tr) { --row-background: var(--paper); }
.panel :global(tbody tr:hover) { --row-background: var(--manila); }

.letter { width: min(36rem, 100vw - 1.5rem); padding: 0; }
.letter > * { margin: 0; }
.pages { min-height: 0; padding: 0.7rem 1.1rem 1.1rem; overflow-y: auto; outline: none; }
.letter footer { display: flex; gap: 0.5rem; padding: 0.7rem 1.1rem; border-top: 1px solid var(--line); }
.letter .end { margin-inline-start: auto; }

@media (width < 56rem) {
  main { grid-template-columns: minmax(0, 1fr); }
}
