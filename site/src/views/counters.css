[data-kind="arrival"] { --kind: var(--blue); --wash: var(--blue-wash) }
[data-kind="departure"] { --kind: light-dark(#245c43, #93d3b1); --wash: light-dark(#d2e3d3, #21402f) }
[data-kind="on_foot"] { --kind: var(--ochre); --wash: var(--ochre-wash) }
.over { --kind: var(--red) }

button { height: auto; border-radius: 0.7rem; box-shadow: none; font-weight: 700 }
button:active { scale: 0.97 }

.kinds { display: grid; grid-template-columns: repeat(3, 1fr); gap: 0.4rem }
.kinds button {
  position: relative;
  min-height: 3rem;
  gap: 0.25rem;
  padding: 0;
  border: 2px solid var(--rule);
  background: none;
  color: var(--soft-ink);
  font-size: min(1rem, 4vw);
}
.kinds button[aria-pressed="true"] { border-color: var(--kind); background: var(--wash); color: var(--ink) }

.waiting {
  position: absolute;
  inset: -0.4rem -0.2rem auto auto;
  width: 1rem;
  height: 1rem;
  border: 2px solid var(--background);
  border-radius: 50%;
  background: var(--kind);
}

.counters { display: grid; gap: 0.4rem }
.counter { display: grid; grid-template-columns: 4rem 1fr; gap: 0.4rem; min-height: 3.5rem }
.counter.main { grid-template-columns: 4rem 1fr 4rem; min-height: clamp(4.25rem, 11svh, 8rem) }

.counter button { padding: 0; border: 2px solid var(--kind); background: var(--panel); color: var(--kind); font-size: 1.4rem }
.counter .add { gap: 0.6rem; padding: 0 0.9rem; min-width: 0 }
.main .add { background: var(--kind); color: var(--background) }

b { font-size: 1.6rem; line-height: 1 }
.main b { font-size: min(3rem, 11vw) }
.label { flex: 1; font-size: min(1rem, 4vw); line-height: 1.15; text-align: start; white-space: normal }
small { display: block; color: inherit; font-weight: 400 }

@media (max-height: 44rem) {
  .counter { min-height: 3rem }
}
