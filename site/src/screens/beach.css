.beach {
  display: grid;
  grid-template: "header phone" auto "camera phone" auto "footer phone" 1fr / minmax(0, 46rem) 26.5rem;
  gap: 1.1rem 2.5rem;
  justify-content: center;
  isolation: isolate;
  min-height: 100dvh;
  padding: 1.75rem clamp(0.8rem, 3vw, 2.25rem);
}

header { display: flex; flex-wrap: wrap; grid-area: header; align-items: center; justify-content: space-between; gap: 0.6rem 1rem; }
h1 { margin: 0; font-size: clamp(1.9rem, 3.2vw, 2.7rem); line-height: 1; }
.camera { grid-area: camera; }
.in-hand { grid-area: phone; }
footer { display: flex; flex-wrap: wrap; grid-area: footer; align-content: start; align-items: center; justify-content: end; gap: 1rem; }
.again { background: var(--paper); }

.week { display: flex; gap: 0.25rem; margin: 0; padding: 0; list-style: none; }

.week li {
  display: grid;
  place-items: center;
  width: 2rem;
  height: 2rem;
  margin: 0;
  border-radius: 50%;
  background: #fffaefa0;
  font: 700 0.8rem var(--font-mono);
}

.week .past { background: none; text-decoration: line-through 2px; }
.week .last { outline: 2px solid var(--red); outline-offset: -2px; }
.week [aria-current="date"] { background: var(--ink); color: var(--yellow); }

@media (width < 56rem) {
  .beach { grid-template: "header" auto "camera" auto "phone" auto "footer" 1fr / minmax(0, 36rem); }
  footer { justify-content: center; }
}
