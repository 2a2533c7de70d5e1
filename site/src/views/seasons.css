.outcome { display: grid; grid-template-columns: minmax(0, 1fr); gap: 0.6rem; }
p { margin: 0; }
.figure { color: var(--amber); font: 700 2.6rem / 1.2 var(--font-heading); text-align: center; }
.names { font: italic 1.15rem var(--font-heading); text-align: center; }
button { min-height: 2.6rem; font-size: 1rem; }
