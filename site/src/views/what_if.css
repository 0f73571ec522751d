.controls { display: grid; gap: 0.4rem }

.dial { display: grid; grid-template-columns: 5rem 1fr 5rem; align-items: center }
.dial button { border: 2px solid var(--ink); background: var(--panel); font-size: 1.6rem }
.dial p { display: grid; margin: 0; text-align: center }
.dial output { font-size: 1.7rem; font-weight: 700; line-height: 1.1 }

.presets { display: flex; gap: 0.4rem }
.presets button { flex: auto; min-height: 3rem; padding: 0; border: 2px solid var(--rule); border-radius: 0.7rem; background: none; font-weight: 700 }
