.thread { display: grid; gap: 0.6rem; margin: 0; padding: 0; list-style: none; }
.thread li { display: grid; gap: 0.6rem; margin: 0; overflow-wrap: anywhere; }
.thread p { margin: 0; }
.day { padding-top: 0.3rem; color: var(--faded); font: 700 0.72rem var(--font-mono); text-align: center; }

.mail {
  display: grid;
  gap: 0.35rem;
  margin-inline-end: 1.2rem;
  padding: 0.6rem 0.8rem 0.7rem;
  border: 1px solid var(--line);
  border-radius: 4px 14px 14px;
  background: white;
}

.mail header { display: flex; align-items: center; gap: 0.5rem; color: var(--faded); font-size: 0.87rem; }
.mail header b { color: var(--ink); }
.mail time { margin-inline-start: auto; font-variant-numeric: tabular-nums; }
.mail footer { display: flex; flex-wrap: wrap; align-items: center; gap: 0.25rem 0.6rem; margin-top: 0.2rem; }
.mail small { color: var(--faded); }

.automatic {
  justify-self: end;
  gap: 0;
  margin-inline: 2.5rem 0;
  border: 0;
  border-radius: 14px 4px 14px 14px;
  background: var(--teal);
  color: white;
}

.automatic header, .automatic header b { color: #d5eeea; }
.automatic .body { font: italic 1.1rem/1.35 var(--font-heading); }
.automatic :global(.shift) { margin-top: 0.3rem; }
.overruled { color: var(--red); font-size: 0.87rem; font-weight: 700; text-align: end; }

.news {
  display: flex;
  align-items: center;
  justify-content: space-between;
  gap: 1rem;
  padding: 0.55rem 0.2rem;
  border-block: 3px double var(--ink);
  font: 700 1.15rem/1.2 var(--font-heading);
}
