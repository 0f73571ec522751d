form { gap: 0.4rem }

/* There's room for a cabin and a refusal, so that neither moves the buttons. */
.cabin-row { min-height: 3.5rem }
p { min-height: 2.4rem }
