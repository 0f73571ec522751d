.cabin-picker { display: grid; grid-template-columns: 3rem 1fr 3rem; align-items: start; gap: 0.4rem }
.cabin-picker button { padding: 0; border: 2px solid var(--ink); background: var(--panel); font-size: 1.4rem }
.cabin-picker > div { align-self: center; text-align: center }
output { display: block; font-weight: 700; line-height: 1.15 }

/* The name keeps its own line, and shrinks to leave room for whatever comes under it. */
output:not(:last-child) { margin-bottom: 1px; font-size: 0.75rem; line-height: 1 }
