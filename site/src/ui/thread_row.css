.thread-row {
  display: flex;
  align-items: start;
  gap: 0.7rem;
  width: 100%;
  height: auto;
  padding: 0.6rem 0.9rem;
  border-bottom: 1px solid var(--line);
  border-radius: 0;
  outline-offset: -3px;
  text-align: start;
  white-space: normal;
}

.thread-row:enabled:hover, .thread-row[aria-current="true"] { background: var(--manila); }
.thread-row:disabled { opacity: 0.6; }
.about { display: grid; flex: 1; min-width: 0; }
.top { display: flex; align-items: baseline; justify-content: space-between; gap: 0.5rem; }
.count, .progress { flex: none; }
.progress.open { color: var(--teal); font-weight: 700; }
.progress.doubted { color: var(--amber); }
small { color: var(--faded); font-weight: 400; }
.stamps { display: flex; flex-wrap: wrap; gap: 0.3rem; margin-top: 0.3rem; }
.downloaded { display: flex; align-items: center; gap: 0.2rem; margin-inline-start: auto; color: var(--ink); font-weight: 700; }
.stamps:empty { display: none; }
