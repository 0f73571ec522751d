.pad, fieldset { display: grid; gap: 0.4rem; align-content: start }
fieldset { min-width: 0; margin: 0; padding: 0; border: 0 }

/* Undo is beyond Clear, so that a thumb on its way to Confirm can't add to a recount. */
.finish { display: grid; grid-template-columns: 4rem 3.5rem 1fr; gap: 0.4rem }
.finish button { padding: 0 0.3rem; line-height: 1.1; white-space: normal }
.finish button:not(.primary) { font-size: 0.9rem }

#undo { border-color: var(--ochre); background: var(--ochre-wash) }
.no-undo { display: grid; place-items: center; border: 2px dashed var(--rule); border-radius: 0.7rem; color: var(--rule) }

.latest { display: flex; align-items: center; justify-content: space-between; gap: 0.75rem; overflow-wrap: anywhere }
.not-saved { color: var(--red) }

/* A small phone has one row left under Confirm, so a refusal shares it with the cabin's name. */
.problem.between-steps { font-size: 0.75rem; font-weight: 400; line-height: 1.03 }
