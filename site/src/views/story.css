.story { container-type: inline-size }

/* The headline is sized to one line and the deck to two, so the buttons stay put under a thumb. */
h1 {
  margin: 0;
  font: 700 min(6.7cqi, 3rem)/1.15 var(--font-heading);
  letter-spacing: -0.02em;
}

h1[data-tone="urgent"] { color: var(--ochre) }
h1[data-tone="alarm"] { color: var(--red) }

.deck {
  min-height: 2.5em;
  margin: 0.2rem 0 0.3rem;
  color: var(--soft-ink);
  font: clamp(min(1rem, 4.4cqi), 2.8cqi, 1.25rem)/1.25 var(--font-heading);
}
