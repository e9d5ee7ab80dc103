.verdict { display: grid; flex: 1; align-content: space-between; gap: 0.9rem; padding: 1.1rem 1.3rem 1.3rem; overflow-wrap: anywhere; }
.verdict p { margin: 0; }
.verdict header { display: flex; flex-wrap: wrap; align-items: center; justify-content: space-between; gap: 0.5rem 1rem; }
h3 { margin: 0; outline: none; font: 700 1.9rem/1.1 var(--font-heading); }
.result { border-width: 3px; font-size: 1rem; rotate: -6deg; }

.nameplate {
  display: grid;
  padding: 0.6rem 1rem;
  border: 2px solid var(--ink);
  border-radius: 4px;
  outline: 1px solid #8a6414;
  outline-offset: -7px;
  background: linear-gradient(100deg, #e2b23f, #ffe9a3 45%, #e2b23f);
  text-align: center;
}

.nameplate b { font: 700 1.5rem/1.2 var(--font-heading); }
.nameplate span { font: 700 0.8rem/1.6 var(--font-mono); letter-spacing: 0.08em; text-transform: uppercase; }

blockquote { margin: 0; padding: 0; border: 0; color: inherit; }
blockquote p { font: italic 1.15rem/1.35 var(--font-heading); }
cite, .score, small { color: var(--faded); font-style: normal; }
footer { display: flex; flex-wrap: wrap; align-items: center; gap: 1rem; }

.endings {
  display: grid;
  grid-template-columns: repeat(auto-fill, minmax(15rem, 1fr));
  gap: 0.8rem;
  margin: 0;
  padding: 0;
  list-style: none;
}

.endings li { display: grid; align-content: start; margin: 0; padding: 0.8rem 1rem; border: 2px dashed #cdbf9c; border-radius: 6px; }
.endings b { font: 700 1.2rem/1.3 var(--font-heading); }
.endings .found { border: 2px solid var(--ink); background: #ffe9a3; }

@media (prefers-reduced-motion: no-preference) {
  .result { animation: thump 0.35s 0.4s ease-in backwards; }
}

@keyframes thump { from { scale: 3; opacity: 0; } }
