.phone {
  display: flex;
  flex-direction: column;
  height: clamp(32rem, 100dvh - 3.5rem, 50rem);
  overflow: clip;
  border: 9px solid var(--ink);
  border-radius: 2.2rem;
  background: var(--paper);
  box-shadow: 8px 10px 0 #6b3f1e40;
}

.status-bar {
  display: flex;
  justify-content: space-between;
  margin: 0;
  padding: 0.45rem 1.3rem 0.1rem;
  background: var(--manila);
  font: 700 0.72rem var(--font-mono);
}

.status-bar .row { --gap: 0.2rem; }
.phone :global([role="tablist"]) { flex: none; gap: 0; margin: 0; background: var(--manila); }
.phone :global([role="tab"]) { flex: 1; justify-content: center; height: 2.8rem; font-weight: 700; }

.allowance { padding: 0 0.5rem; border-radius: 1rem; background: var(--teal); color: white; font-size: 0.75rem; }
.allowance.used { background: #d9cba6; color: var(--ink); }

.screen { display: flex; flex: 1; flex-direction: column; min-height: 0; margin: 0; padding: 0; }
.scroller { flex: 1; align-content: start; min-height: 0; overflow-y: auto; }
.reading { display: grid; gap: 1rem; padding: 0.5rem 0.8rem 1.2rem; outline-offset: -3px; }
.rules > li { padding-inline: 0.8rem; }
.changed, .newer { display: flex; align-items: center; justify-content: space-between; gap: 0.5rem; }
.newer { background: var(--manila); }
.newer button { flex: none; }
.earlier { margin: 0; padding: 0.4rem 0.9rem; background: var(--line); font: 700 0.82rem/1.4 var(--font-mono); }

.toolbar { display: flex; align-items: center; gap: 0.2rem; padding: 0.3rem; border-bottom: 1px solid var(--line); }
.toolbar h2 { margin: 0; font-size: 1.2rem; }

@media (width < 56rem) {
  .phone { height: auto; min-height: 26rem; border-width: 6px; border-radius: 1.6rem; }
}

/* A narrow phone has no room for the second year's three tabs and their allowances in one line. */
@media (width < 28rem) {
  .phone :global([role="tablist"]:has(> :nth-child(3)) [role="tab"]) { flex-direction: column; gap: 0; height: 3.4rem; }
}
