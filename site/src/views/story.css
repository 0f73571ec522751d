.story { container-type: inline-size }

/* The headline is sized to one line and the deck to two, so the buttons stay put under a thumb. */
h1 {
  margin: 0;
  font: 700 min(6.7cqi, 3rem)/1.15 var(--font-heading);
  letter-spacing: -0.02em;
}

h1[data-tone="urgent"] { color: var(--ochre) }
h1[data-tone="alarm"] { color: var(--red) }

.under-headline {
  display: grid;
  margin-top: 0.15rem;
  font: clamp(min(1rem, 4.4cqi), 2.8cqi, 1.25rem)/1.2 var(--font-heading);
}

.deck { min-height: 2.4em; margin: 0; color: var(--soft-ink) }

/* The warning's line is always there, for the same reason. While it's blank, it's below the deck. */
.pad-line { height: 1.2em }
.pad-line.unused { order: 1 }
.on-pad { margin: 0; color: var(--ochre); font-weight: 700 }

.clock-behind { margin: 0.15rem 0 0; color: var(--red); font-size: min(0.9rem, 4cqi); line-height: 1.2 }
