.summary { margin: 0.5rem 0 1rem; font: 1.1rem/1.4 var(--font-heading) }

blockquote { margin: 0 0 1rem; padding: 0.7rem 1rem; border: 0; background: var(--blue-wash); color: inherit }
blockquote.unaccounted { background: var(--red-wash) }
blockquote p { margin: 0 0 0.3rem; font: italic 1.15rem/1.35 var(--font-heading); white-space: pre-line }
blockquote, .notes { overflow-wrap: anywhere }

.notes { display: grid; gap: 0.4rem; margin: 0; padding: 0; list-style: none }

.row button { flex: 1 }
.editions { margin-top: 0.75rem }
