.gazette { display: grid; grid-template-columns: minmax(0, 1fr); gap: 1.2rem; }
header { padding-bottom: 0.6rem; border-bottom: 3px double var(--ink); text-align: center; }
header p { margin: 0.2rem 0 0; color: var(--faded); }
h3 { margin: 0; font: 700 clamp(1.7rem, 4vw, 2.5rem) / 1.1 var(--font-heading); }
h4 { margin: 0; padding-bottom: 0.3rem; border-bottom: 2px solid var(--ink); font: 700 0.8rem var(--font-mono); }

.days { columns: 19rem; column-gap: 2.2rem; }
.days section { margin-bottom: 1.4rem; break-inside: avoid; }

.headline {
  display: grid;
  grid-template: auto 1fr / minmax(0, 1fr) auto;
  align-items: baseline;
  gap: 0 1rem;
  width: 100%;
  height: auto;
  padding: 0.55rem 0.3rem;
  border-bottom: 1px solid var(--line);
  border-radius: 0;
  font: 700 1.15rem/1.25 var(--font-heading);
  text-align: start;
  white-space: normal;
}

.headline span { grid-row: span 2; }
.headline :global(.merit) { justify-self: end; }
.total { color: var(--faded); font: 0.7rem var(--font-mono); white-space: nowrap; }
.headline:hover { background: var(--manila); }

svg { overflow: visible; }
text { fill: var(--faded); font: 0.75rem var(--font-mono); }
.grid { stroke: var(--line); }
.zero { stroke: var(--faded); }
.bar { stroke: var(--green); stroke-dasharray: 5 4; stroke-width: 1.5; }
.bar-label { fill: var(--green); font-weight: 700; }
.level, .step { stroke: var(--ink); stroke-linecap: round; stroke-width: 2.5; }
circle { fill: var(--tone); stroke: var(--paper); stroke-width: 1.5; }
