p { margin: 0.6rem 0; color: inherit; font-size: 0.9rem; }
b { color: var(--amber); }
h3 { margin: 1rem 0 0.2rem; font-size: 0.95rem; }
section :global(:is(td, th):not(:first-child)) { padding-inline-start: 0; }
