/* If the page shrank as cabins dropped out, it would scroll the buttons above from under her thumb. */
.departures { display: grid; gap: 0.4rem; align-content: start; min-height: 20rem }
.link { justify-self: start; min-height: 2.5rem }

.cabins {
  display: grid;
  grid-template-columns: repeat(auto-fill, minmax(clamp(5rem, 9vw, 7.5rem), 1fr));
  row-gap: 0.5rem;
  margin: 0.2rem 0 0;
  padding: 0;
  list-style: none;
}

/* The line's two cabins take turns, and each has its color. */
.cabin { --paint: var(--blue); margin: 0 }
.cabin:nth-last-child(even of .cabin) { --paint: light-dark(#c48f1e, #e5b044) }
.cabin svg { display: block; width: 100% }
.cabin p { margin: 0; color: var(--soft-ink); font-size: 0.78rem; text-align: center }
.cabin b { color: var(--ink) }

.gap {
  display: grid;
  place-content: center;
  margin: 0 0.2rem;
  padding: 0.4rem;
  border: 2px dashed var(--ochre);
  border-radius: 0.5rem;
  background: var(--ochre-wash);
  font-size: 0.78rem;
  text-align: center;
}

.cable { stroke: var(--ink); stroke-width: 1 }
.hanger { fill: none; stroke: var(--ink); stroke-width: 2.5; stroke-linecap: round }
.body { fill: var(--panel); stroke: var(--paint); stroke-width: 2 }
.roof { fill: var(--paint) }
.figure { fill: currentColor }
.spare :is(.hanger, .body, .roof) { opacity: 0.3 }

.left-over { color: var(--red) }
.left-over p { margin: 0.3rem 0 0; font-size: 0.9rem }
.platform { display: flex; flex-wrap: wrap-reverse; gap: 1px 0; border-bottom: 3px solid var(--ink) }
.platform svg { width: clamp(0.74rem, 1.3vw, 1rem) }
