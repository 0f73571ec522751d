.ledger { display: block; margin: 0 }
div { display: flex; justify-content: space-between; gap: 1rem; padding: 0.3rem 0 }
div + div { border-top: 1px solid var(--rule) }
dt, dd { margin: 0; color: inherit; font: inherit }
dd { font-weight: 700 }
div:last-child { border-top: 2px solid var(--ink); font-size: 1.2rem; font-weight: 700 }
