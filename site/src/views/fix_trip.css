.fix { flex: none; min-width: 3.5rem; min-height: 2.75rem; border: 2px solid var(--rule); background: none; font-weight: 700 }

/* On a short screen the cabin's buttons are lower, and Fix keeps no more room than they take. */
@media (max-height: 44rem) {
  div.snug { min-height: 3rem }
}
