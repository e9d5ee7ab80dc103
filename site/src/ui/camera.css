footer {
  display: flex;
  align-items: center;
  justify-content: space-between;
  gap: 1rem;
  min-height: 3.6rem;
  padding: 0.3rem 0.9rem;
  border-top: 2px solid var(--ink);
}

footer button { flex: none; }
.caption { display: flex; flex-wrap: wrap; align-items: center; gap: 0.1rem 0.7rem; margin: 0; line-height: 1.35; }
time { font: 700 0.9rem var(--font-mono); }

.trail { fill: none; stroke-dasharray: 1 7; stroke-width: 3; }
.envelope { fill: white; rotate: -8deg; }
.envelope.automatic { fill: var(--yellow); }

@media (prefers-reduced-motion: no-preference) {
  .envelope { animation: fly 0.8s ease-in-out; }
}

@keyframes fly { from { translate: var(--from); rotate: 12deg; } }

@media (width < 56rem) {
  footer { min-height: 4.6rem; }
}
