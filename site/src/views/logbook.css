.entry { margin: 0.3rem 0; color: var(--soft-ink); line-height: 1.25; white-space: normal; overflow-wrap: anywhere }
.entry b { display: block; color: var(--ink) }
.running { font-weight: 700 }
