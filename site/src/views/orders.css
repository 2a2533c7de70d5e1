.orders { display: grid; gap: 0.5rem; }

/* These keep their height, so that the button below them stays under the pointer. */
.choices { display: grid; grid-template-rows: repeat(4, minmax(2.1rem, auto)); gap: 3px; }
.bill { min-height: 8.6rem; padding: 0 0.5rem; font-size: 0.875rem; }

.choice {
  display: grid;
  grid-template-columns: auto auto 1fr auto;
  align-items: center;
  gap: 0.5rem;
  padding: 0 0.5rem;
  border: 1px solid transparent;
  border-radius: 0.5rem;
  background: var(--raised);
  font-size: 0.875rem;
  text-align: start;
}
.choice:hover { border-color: var(--faint); }
.choice[aria-pressed="true"] { border-color: var(--amber); background: var(--chosen); }
.choice small, h3 small { color: var(--faint); font-size: 0.75rem; font-weight: 400; }
.meadow :global(svg) { color: #ecd07c; }
.vent :global(svg) { color: #ff9a5c; }
.pines :global(svg) { color: #7cc7a8; }

h3, dl div { display: flex; justify-content: space-between; align-items: baseline; gap: 0.5rem; }
h3 { margin: 0 0 0.2rem; color: var(--amber); font-size: 1rem; }
dl { display: block; margin: 0; line-height: 1.3rem; }
dt { color: var(--faint); font: inherit; }
dd { margin: 0; }
.total { margin-top: 0.15rem; padding-top: 0.15rem; border-top: 1px solid var(--rule); }
.total dt { color: inherit; font-weight: 600; }
.peril { margin: 0.2rem 0 0; color: var(--loss); font-weight: 600; }

#march { min-height: 2.6rem; font-size: 1rem; }
#march.deadly { background: var(--loss); }
