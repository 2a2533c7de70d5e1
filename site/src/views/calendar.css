.calendar { display: flex; gap: 2px; margin: 0; padding: 0; list-style: none; container-type: inline-size; }

li {
  display: grid;
  flex: 1 1 0;
  justify-items: center;
  gap: 1px;
  min-width: 0;
  margin: 0;
  padding: 0.35rem 0 0.25rem;
  border-radius: 0.4rem;
  background: var(--panel);
  color: var(--faint);
}
small { color: inherit; font-size: 0.7rem; line-height: 1.1; }

.wind { color: #e3ecfb; }
.frost { background: #173a54; color: #8fdcff; }
.storm { background: #d9e3f5; color: #1c2945; font-weight: 700; }
.spring { background: #24452f; color: var(--gain); }
.past { opacity: 0.3; }
.today { outline: 2px solid var(--amber); z-index: 1; }

@container (max-width: 36rem) {
  small { position: absolute; width: 1px; overflow: hidden; opacity: 0; }
}
