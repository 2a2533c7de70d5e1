#repeat {
  display: grid;
  grid-template-columns: auto 1fr auto;
  align-items: center;
  gap: 0.6rem;
  width: auto;
  min-width: 19rem;
  min-height: var(--repeat-height);
  padding: 0.2rem 0.7rem;
  border: 1px solid var(--amber);
  border-radius: 0.5rem;
  background: var(--raised);
  font-size: 1rem;
  line-height: 1.2;
  text-align: start;
  touch-action: manipulation;
}
#repeat:hover:enabled { filter: brightness(1.15); }
#repeat.deadly { border-color: var(--loss); background: #5c2622; }

/* It still has to be read when it can't be pressed. */
#repeat:disabled { border-color: var(--rule); background: var(--panel); color: var(--faint); opacity: 1; }

small { display: block; color: var(--faint); font-size: 0.78rem; }
.peril { color: var(--loss); font-weight: 600; }

@media (width > 56rem) {
  #repeat { max-width: 55%; }
}
