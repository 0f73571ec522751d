.pad, fieldset { display: grid; gap: 0.4rem; align-content: start }
fieldset { min-width: 0; margin: 0; padding: 0; border: 0 }

.finish { display: grid; grid-template-columns: 4rem 1fr; gap: 0.4rem }
.finish :first-child { padding: 0; font-size: 0.9rem }

.latest { display: flex; align-items: center; justify-content: space-between; gap: 0.75rem; overflow-wrap: anywhere }
.not-saved { color: var(--red) }

/* A small phone has one row left under Confirm, so a refusal shares it with the cabin's name. */
.refusal.between-steps { font-size: 0.75rem; font-weight: 400; line-height: 1.03 }
