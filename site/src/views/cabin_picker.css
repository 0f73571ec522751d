.cabin-picker { display: grid; grid-template-columns: 3rem 1fr 3rem; align-items: start; gap: 0.4rem }
.cabin-picker button { padding: 0; border: 2px solid var(--ink); background: var(--panel); font-size: 1.4rem }
.cabin-picker > div { align-self: center; text-align: center }
output { display: block; font-weight: 700; line-height: 1.15 }

/* Whatever comes after the name runs on from it, to take fewer lines. */
.cabin-picker > div { line-height: 0 }
output:not(:last-child) { display: inline; margin-inline-end: 0.3em; font-size: 0.75rem }
