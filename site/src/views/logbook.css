.entry { margin: 0.3rem 0; color: var(--soft-ink); line-height: 1.25; white-space: normal; overflow-wrap: anywhere }
.entry b { display: block; color: var(--ink) }
.running { font-weight: 700 }

/* On one line, a time with a date would leave a phone no room for the entry. */
.dated { display: block; width: min-content; margin-inline-end: -0.75rem; font-size: 0.85em; line-height: 1.25; white-space: normal }
