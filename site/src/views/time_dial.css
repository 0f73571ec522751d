.time-dial { display: grid; grid-template-columns: repeat(6, 1fr); gap: 0.1rem 0.25rem }
.time-dial button { padding: 0; border: 2px solid var(--ink); background: var(--panel) }
.time-dial p { grid-column: 1 / -1; display: flex; align-items: baseline; justify-content: center; gap: 0.5rem; margin: 0 }
.time-dial output { font-size: 1.4rem; font-weight: 700; line-height: 1.1 }
