@import "stet/look";

@palette { color: #4f7fc4 }

:root {
  --font-heading: "Iowan Old Style", "Palatino Linotype", Palatino, Georgia, serif;
  --night: #111a2b;
  --panel: #1a263c;
  --raised: #23324d;
  --chosen: #3b3a40;
  --rule: #35486a;
  --faint: #a3b4d0;
  --amber: #f5be62;
  --gain: #9ddb94;
  --loss: #ff9c8a;
  color-scheme: dark;
}

h1, h2 { font-family: var(--font-heading); }
html, body, .game { background: var(--night); }

.game {
  --background: var(--panel);
  --card: var(--panel);
  --popover: var(--panel);
  --secondary: var(--raised);
  --muted: var(--raised);
  --border: var(--rule);
  --muted-foreground: var(--faint);
  --map: max(34rem, (100dvh - 10.5rem) * 1.5);
  --sidebar: 24rem;
  --repeat-height: 2.8rem;
  display: grid;
  grid-template: auto 1fr / minmax(0, var(--map)) var(--sidebar);
  justify-content: center;
  gap: 0.6rem 0.9rem;
  height: 100dvh;
  min-height: 40rem;
  padding: 0.6rem 1rem 0.8rem;
  color: #edf2fb;
  font-variant-numeric: tabular-nums;
}

.valley, .sidebar { display: flex; flex-direction: column; gap: 0.6rem; min-width: 0; }

/* Only the sidebar can make the page longer, when a bill leaves the roster too little room. */
.valley { min-height: 0; }

.under-map { display: flex; flex-flow: row-reverse wrap; align-items: start; gap: 0.5rem 0.9rem; }

.news {
  flex: 1 1 18rem;
  min-height: 2.6em;
  margin: 0;
  color: #f3e3c1;
  font: italic 1.1rem / 1.3 var(--font-heading);
  text-align: center;
}

.panel { padding: 0.75rem; border-radius: 0.75rem; background: var(--panel); }
.panel h2 { display: flex; align-items: center; gap: 0.5rem; margin: 0; font-size: 1.2rem; }

button.primary { border-color: transparent; background: var(--amber); color: #2a1c08; font-weight: 700; }
button.primary:hover:enabled { filter: brightness(1.08); }

.game table :is(td, th) { height: auto; padding-block: 0.3rem; background: var(--panel); }

dialog {
  width: min(40rem, 100vw - 1rem);
  max-width: none;
  border: 1px solid var(--rule);
  background: var(--panel);
}
dialog::backdrop { background: rgb(8 14 28 / 0.6); }

.gain { color: var(--gain); }
.loss { color: var(--loss); }

/* A short window has a small map, so the roster can make up in width what it lacks in height. */
@media (max-height: 47rem) {
  .game { --sidebar: clamp(24rem, 100vw - var(--map) - 3rem, 34rem); }
}

@media (max-width: 56rem) {
  .game { display: flex; flex-direction: column; justify-content: start; height: auto; padding: 0.5rem; }

  /* This keeps room for "Same as yesterday" all day, so that the orders stay under the finger. */
  .under-map { display: grid; }
  .news:first-child { padding-block: calc((var(--repeat-height) + 0.5rem) / 2); }
}
