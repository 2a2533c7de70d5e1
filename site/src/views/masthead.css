.masthead { grid-column: 1 / -1; display: flex; flex-wrap: wrap; align-items: center; gap: 0.2rem 2.5rem; }
h1 { margin: 0; font-size: 1.7rem; line-height: 1.4; }

.buttons { display: flex; margin-inline-start: auto; }

dl { display: flex; gap: 1.8rem; margin: 0; }
dl div:not([hidden]) { display: block; }
dt { color: var(--faint); font-size: 0.65rem; letter-spacing: 0.08em; line-height: 1.3; text-transform: uppercase; }
dd { margin: 0; font-size: 1.1rem; font-weight: 700; line-height: 1.2; white-space: nowrap; }
small { color: var(--faint); font-weight: 400; }
.calves dd { color: var(--amber); }

@media (max-width: 56rem) {
  .masthead { column-gap: 0.5rem; }
  h1 { font-size: 1.4rem; }
  dl { order: 1; justify-content: space-between; gap: 0.5rem; width: 100%; }
}
