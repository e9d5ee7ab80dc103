@import "stet/look";

@palette { color: #17635f; gray: warm }

:root {
  --ink: #20303a;
  --faded: #5b6569;
  --paper: #fffaef;
  --manila: #f4e7c6;
  --line: #e5dbc3;
  --teal: #1d6b68;
  --yellow: #ffd666;
  --green: #1f7a45;
  --red: #bb372c;
  --amber: #9a5f00;
  --blue: #2a5cb8;
  --purple: #7a3fb0;
  --tone: var(--faded);
  --radius: 6px;
  --font-size: 15px;
  --font-heading: "Iowan Old Style", "Palatino Linotype", Georgia, "Liberation Serif", serif;
  --font-mono: ui-monospace, Menlo, Consolas, "DejaVu Sans Mono", monospace;
}

body { color: var(--ink); }
mark { border-radius: 2px; background: var(--yellow); color: var(--ink); padding: 0; }

/* Each kind of action has one color, wherever it's shown. */
.approve { --tone: var(--green); }
.decline { --tone: var(--red); }
.stall { --tone: var(--amber); }
.forward { --tone: var(--blue); }
.circled { --tone: var(--purple); }

/* The pretend desktop */

.desktop {
  min-height: 100dvh;
  background: radial-gradient(#ffffff1c 1px, transparent 1.5px) 0 0 / 14px 14px, var(--teal);
}

.desktop > main { max-width: 82rem; margin: auto; padding: 1.75rem clamp(0.8rem, 3vw, 2.25rem) 3rem; }

.desktop h1 { margin: 0; color: var(--paper); font-size: clamp(2.3rem, 4vw, 3.4rem); line-height: 1; }
.desktop h1 em { color: var(--yellow); }

.menu-bar {
  display: flex;
  flex-wrap: wrap;
  justify-content: space-between;
  gap: 0 1rem;
  padding: 0.4rem 1rem;
  border-bottom: 2px solid var(--ink);
  background: var(--paper);
  font: 700 0.8rem/1.6 var(--font-mono);
}

.window { display: flex; flex-direction: column; overflow: clip; }

.window,
dialog.confirm {
  border: 2px solid var(--ink);
  border-radius: 8px;
  background: var(--paper);
  box-shadow: 5px 5px 0 #10262a59;
}

.title-bar {
  display: flex;
  align-items: center;
  gap: 0.7rem;
  padding: 0.4rem 0.7rem;
  border-bottom: 2px solid var(--ink);
  background: var(--manila);
}

.title-bar h2 { flex: 0 1 auto; margin: 0; font: 700 0.82rem/1.4 var(--font-mono); text-align: center; }

.title-bar::before,
.title-bar::after {
  content: "";
  flex: 1;
  height: 10px;
  background: repeating-linear-gradient(var(--ink) 0 1px, transparent 1px 3px);
  opacity: 0.55;
}

.hint { margin: 0; padding: 0.7rem 1rem; color: var(--faded); font-size: 0.92rem; }

.rules { display: grid; gap: 0; margin: 0; padding: 0; list-style: none; }

.rules > li {
  display: flex;
  align-items: center;
  padding: 0.55rem 1rem 0.55rem 0.5rem;
  border: 0;
  border-top: 1px solid var(--line);
  border-radius: 0;
  background: var(--paper);
}

.stamp {
  flex: none;
  padding: 0.1rem 0.45rem;
  border: 2px solid;
  border-radius: 4px;
  color: var(--tone);
  font: 700 0.7rem/1.5 var(--font-mono);
  text-transform: uppercase;
  white-space: nowrap;
  rotate: -1.5deg;
}

.merit { flex: none; color: var(--tone); font: 700 1rem var(--font-mono); }

.shift {
  justify-self: end;
  padding: 0 0.45rem;
  border-radius: 1rem;
  background: white;
  color: var(--tone);
  font: 700 0.75rem/1.6 var(--font-mono);
}

/* The one button on each screen that moves the story on. */
button.big {
  height: 2.9rem;
  padding-inline: 1.3rem;
  border: 2px solid var(--ink);
  background: var(--yellow);
  box-shadow: 4px 4px 0 var(--ink);
  color: var(--ink);
  font-size: 1.1rem;
  font-weight: 700;
}

button.big:hover { background: #ffe392; }
button.big:active { box-shadow: none; translate: 4px 4px; }
.desktop button.big:focus-visible { outline: 3px solid white; }

/* Each screen's heading takes the focus, only so that a screen reader starts there. */
h1:focus { outline: none; scroll-margin-top: 10rem; }

.dawn { position: fixed; z-index: 10; inset: 0; background: #16213c; animation: dawn 0.7s ease-in both; }

@keyframes dawn { to { opacity: 0; } }

/* The drawings */

.building { display: block; width: 100%; }
.building text { fill: var(--ink); stroke: none; font-family: var(--font-mono); font-weight: 700; text-anchor: middle; }
.seaside { position: fixed; z-index: -1; inset: 0; width: 100%; height: 100%; }

@media (prefers-reduced-motion: no-preference) {
  .spinning { animation: spin 1.1s ease-in-out infinite alternate; }
  .prop { transform-box: fill-box; transform-origin: bottom; animation: turn-up 0.5s cubic-bezier(0.3, 1.6, 0.6, 1); }
  .buzzing { animation: drift 0.45s ease-in-out infinite alternate; }
  .bobbing { animation: drift 1.6s ease-in-out infinite alternate; }
  .flickering { animation: flicker 0.3s ease-in-out infinite alternate; }
  .surf { animation: surf 4s ease-in-out infinite alternate; }
}

@keyframes spin { to { scale: -1 1; } }
@keyframes turn-up { from { scale: 0.3; opacity: 0; } }
@keyframes drift { to { translate: 3px -3px; } }
@keyframes flicker { to { scale: 0.92 1.1; } }
@keyframes surf { to { translate: 30px -12px; } }
