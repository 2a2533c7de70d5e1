h2 { margin: 0; }
select { width: auto; }

.totals { display: flex; flex-wrap: wrap; gap: 0.3rem; margin: 0.8rem 0; padding: 0; list-style: none; }
.totals li { margin: 0; padding: 0.15rem 0.6rem; border-radius: 1rem; background: var(--raised); font-size: 0.8rem; }
.totals .balance { background: var(--amber); color: #2a1c08; }

/* A long data_table gives each column 120 px or more, which is too much for a phone. */
.entries :global(table) { min-width: 0; }

@media (max-width: 40rem) {
  .entries :global(:is(td, th)) { padding-inline: 0 0.4rem; font-size: 0.8rem; }
  .entries :global(th:nth-child(1)) { width: 6.5rem; }
  .entries :global(th:nth-child(3)) { width: 4.6rem; }
  .entries :global(th:nth-child(4)) { width: 2rem; }
}
