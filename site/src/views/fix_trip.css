.fix { flex: none; min-width: 3.5rem; min-height: 2.75rem; border: 2px solid var(--rule); background: none; font-weight: 700 }

form { gap: 0.4rem }

/* There's room for a refusal, so that one doesn't move the buttons. */
p { min-height: 2.4rem }

/* Nor does the cabin's row, as it comes and goes with the riders. */
.unnamed { visibility: hidden }
