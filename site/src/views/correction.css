.sum { margin: 0; text-align: center }
.sum b { display: block; font-size: 2.5rem; line-height: 1.1 }

.steps { display: grid; grid-template-columns: repeat(4, 1fr); gap: 0.4rem }
.steps button { border: 2px solid var(--ink); background: var(--panel); font-size: 1.4rem }
