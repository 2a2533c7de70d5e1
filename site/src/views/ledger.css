h2 { margin: 0; }
select { width: auto; }

.totals { display: flex; flex-wrap: wrap; gap: 0.3rem; margin: 0.8rem 0; padding: 0; list-style: none; }
.totals li { margin: 0; padding: 0.15rem 0.6rem; border-radius: 1rem; background: var(--raised); font-size: 0.8rem; }
.totals .balance { background: var(--amber); color: #2a1c08; }
