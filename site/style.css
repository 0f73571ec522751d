@import "stet/look";

@palette { color: #1d4460; gray: warm; buttons: ink }

/* The page is set like a newspaper. Red is kept for people who wouldn't get down, and for problems. */
:root {
  --background: light-dark(#f8f4ea, #15181b);
  --panel: light-dark(#fffdf8, #1f2428);
  --ink: light-dark(#1b1a17, #f0ebdf);
  --soft-ink: light-dark(#5f5a50, #b0aa9c);
  --rule: light-dark(#d8d1c0, #3a4046);
  --blue: light-dark(#1d4460, #9cc6e6);
  --blue-wash: light-dark(#ccdbe2, #263c4d);
  --ochre: light-dark(#855a00, #e5b044);
  --ochre-wash: light-dark(#f3dfae, #473817);
  --red: light-dark(#c1201a, #ff8075);
  --red-wash: light-dark(#f7dcd3, #46211f);
  --font-heading: "Iowan Old Style", Charter, Georgia, "Liberation Serif", serif;
  --font-sans: -apple-system, "Segoe UI", Roboto, "Helvetica Neue", "Liberation Sans", sans-serif;
  --radius: 8px;
}

body { color: var(--ink); font-variant-numeric: lining-nums tabular-nums }

/* Quick taps must count people, and not zoom the page or select a label. */
button { touch-action: manipulation; user-select: none; -webkit-user-select: none }

.kicker {
  margin: 0;
  color: var(--soft-ink);
  font: 700 0.7rem/1.3 var(--font-sans);
  letter-spacing: 0.08em;
  text-transform: uppercase;
}

.page-head { margin: 0 0 0.3rem; font: 700 clamp(1.5rem, 3.2vw, 2.5rem)/1.1 var(--font-heading); letter-spacing: -0.02em }

.section-head {
  margin: 0;
  padding-top: 0.5rem;
  border-top: 1px solid var(--ink);
  font: 700 1.25rem/1.2 var(--font-heading);
}

.note { margin: 0; color: var(--soft-ink); font-size: 0.85rem; line-height: 1.35 }

/* This is a refusal or a warning. */
.problem {
  margin: 0;
  color: var(--red);
  font-size: 0.9rem;
  font-weight: 700;
  line-height: 1.25;
}

button.large { height: auto; min-height: 3.5rem; border-radius: 0.7rem; font-size: 1.1rem; font-weight: 700 }

button.large:where(:not(.primary)) { border: 2px solid var(--rule); background: none }
:is(form, .stack) > button.large { width: 100% }

label :is(input, textarea) { min-height: 2.75rem; font-size: 1rem }

dialog { width: 26rem; max-width: calc(100vw - 1rem); padding: 1rem; background: var(--background) }
dialog h2 { font: 700 1.4rem/1.2 var(--font-heading) }
dialog footer button, .confirm-buttons button { flex: auto; min-height: 3.5rem }
dialog.confirm p { white-space: pre-line; overflow-wrap: anywhere }

.paper { max-width: 76rem; margin: 0 auto; padding: 0 1rem 5.5rem }

/* On a phone the tabs are along the bottom, under the thumb. A notice is scrolled clear of them. */
:root { scroll-padding-bottom: 4rem }

[role="tablist"] {
  position: fixed;
  inset: auto 0 0;
  z-index: 5;
  gap: 0;
  border-block: 1px solid var(--rule);
  background: var(--panel);
}

[role="tab"] { flex: 1; flex-direction: column; justify-content: center; gap: 0.1rem; height: 3.5rem; font-size: 0.8rem; font-weight: 700 }
[role="tab"] svg { width: 1.3rem; height: 1.3rem }
[role="tabpanel"] { margin: 0; padding: 0 }

/* A spread has a story, its controls, and then more. A wide screen puts the controls at the side. */
.spread { display: grid; grid-template-columns: minmax(0, 1fr); gap: 0.6rem; padding-top: 0.6rem }

@media (max-height: 44rem) {
  [role="tab"] { flex-direction: row; gap: 0.3rem; height: 2.75rem }
  button.large { min-height: 3rem }
  .spread { padding-top: 0.4rem }
}

@media screen and (min-width: 56rem) {
  .paper { padding: 0 2rem 3rem }
  [role="tablist"] { position: static; gap: 2rem; border-top: 0; background: none }
  [role="tab"] { flex: none; flex-direction: row; gap: 0.5rem; height: 2.75rem; font-size: 0.95rem }
  .spread { grid-template: auto 1fr / minmax(0, 1fr) 23rem; gap: 1.25rem 2.5rem; padding-top: 1.25rem }
  .spread > :nth-child(2) { grid-area: 1 / 2 / span 2; align-self: start; position: sticky; top: 1rem }
}

@media print {
  [role="tablist"], .screen-only { display: none }
  .paper { padding: 0 1rem }
  :root { --background: white; color-scheme: light }
}
