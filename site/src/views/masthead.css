.masthead {
  display: grid;
  grid-template-columns: 1fr auto;
  align-items: center;
  column-gap: 1rem;
  padding-top: 0.3rem;
  border-bottom: 3px double var(--ink);
}

.name { margin: 0; font: italic 700 min(1.3rem, 5.6vw)/1.5 var(--font-heading); white-space: nowrap }

.unsaved { margin: 0; color: var(--red); font-size: min(0.8rem, 3.5vw); line-height: 1.15 }
.unsaved b { display: block; font-size: 1.2em }

@media screen {
  .unsaved + .name { display: none }
}

.other-day { border: 1.5px solid var(--ink); border-radius: 2rem; background: none; font-weight: 700 }
.problem { padding-top: 0.5rem }

.clock { grid-column: 1 / -1; display: flex; align-items: center; justify-content: space-between; gap: 0.25rem; min-height: 2.25rem }
.clock input { flex: 1; min-width: 0; margin-inline: 0.4rem; accent-color: var(--blue) }
.time { display: flex; align-items: baseline; gap: 0.5rem; margin: 0; font-weight: 700 }

@media (min-width: 56rem) {
  .masthead { grid-template-columns: 1fr minmax(0, 24rem) auto; padding-block: 0.9rem 0.4rem }
  .name { font-size: 2rem }
  .clock { grid-area: 1 / 2 }
}

@media print {
  .clock, button { display: none }
}
