.roster { display: flex; flex-direction: column; gap: 0.4rem; padding-top: 0.5rem; }

/* Beside the map, it has room for its header and a row of tall cards, and grows into what's left. */
@media (width > 56rem) {
  .roster { flex: 1 0 auto; height: calc(var(--header-height) + 6.8rem); max-height: max-content; }
}

header { display: flex; flex-wrap: wrap; justify-content: space-between; align-items: center; gap: 0.3rem; }

.groups { flex: 1 1 15rem; }
.groups button { flex: 1 1 auto; padding-inline: 0.4rem; font-size: 0.8rem; }
.groups button:enabled[aria-pressed="true"] { background: var(--chosen); color: var(--amber); }
@media (pointer: fine) {
  .groups button { height: 1.4rem; min-height: 0; padding-block: 0; }
}

/* This comes after the cards, so that they don't move under the pointer as it grows. */
.leaders {
  position: sticky;
  bottom: 0;
  margin: -0.5rem 0 -0.3rem;
  padding: 0.25rem 0.75rem;
  background: var(--night);
  color: var(--amber);
  font-size: 0.85rem;
  font-weight: 600;
  line-height: 1.2;
  text-align: center;
}

.window { position: relative; display: flex; flex-direction: column; min-height: 0; }
.more {
  position: absolute;
  z-index: 1;
  left: 50%;
  translate: -50%;
  padding: 0 0.7rem;
  border-radius: 1rem;
  background: #edf2fb;
  color: var(--night);
  font-size: 0.75rem;
  font-weight: 700;
  line-height: 1rem;
  pointer-events: none;
}
.above { top: -0.5rem; }
.below { bottom: -0.65rem; }

.animals {
  display: grid;
  grid-template-columns: repeat(auto-fill, minmax(9.5rem, 1fr));
  gap: 4px;
  overflow-y: auto;
  scrollbar-width: thin;
}

.animal {
  position: relative;
  border: 1px solid transparent;
  border-radius: 0.5rem;
  background: var(--raised);
}
.animal:has(input:enabled):hover { border-color: var(--faint); }
.animal:has(.face input:focus-visible) { outline: 2px solid white; outline-offset: -2px; }
.animal.leader:has(input) { border-color: var(--amber); background: var(--chosen); }
.animal.doomed:has(input) { background: #5c2622; }

.face {
  display: grid;
  grid-template: auto 1fr auto / 1fr auto;
  gap: 0;
  width: 100%;
  height: 100%;
  padding: 0.3rem 0.5rem 0.45rem;
  color: inherit;
  font-size: 0.875rem;
  line-height: 1.25;
  opacity: 1;
  cursor: pointer;
}
label:has(input:disabled) { cursor: default; }
/* On a narrow card, a long role wraps before it reaches the ledger's icon. */
small { grid-column: 1 / -1; padding-inline-end: 0.9rem; color: var(--faint); font-size: 0.72rem; }
strong { grid-area: 1 / 1; padding-inline-start: 1.4rem; }
.fat { grid-area: 1 / 2; font-weight: 700; }
.fat :global(b) { font-size: 0.75rem; }

.bar {
  grid-column: 1 / -1;
  display: flex;
  height: 5px;
  margin-top: 0.25rem;
  overflow: hidden;
  border-radius: 3px;
  background: var(--night);
}
.kept { background: #ead9b4; }
.gained { background: #5fb85a; }
.lost { background: #ef6248; }

.join {
  position: absolute;
  top: 0;
  left: 0;
  display: flex;
  align-items: start;
  width: 2rem;
  height: 2.25rem;
  padding: 0.35rem 0.5rem;
  opacity: 1;
  cursor: pointer;
}
.join input { margin: 0; }

.open-ledger {
  position: absolute;
  right: 0;
  bottom: 0.65rem;
  display: grid;
  place-items: center;
  width: 1.9rem;
  height: 1.3rem;
  min-height: 0;
  color: var(--faint);
  font-size: 0.75rem;
}
.open-ledger:hover { color: var(--amber); }
