/* Above the plot there's a line for the count, and one for each flag. */
.chart { margin: 0; padding: 3.5rem 0 1.3rem; font-size: 0.75rem; line-height: 1.2 }

/* On a phone the chart takes what the buttons leave of the screen. */
.plot {
  position: relative;
  height: clamp(4rem, 100svh - 40.25rem, 10rem);
  border-bottom: 1.5px solid var(--ink);
}

p { position: absolute; margin: 0; white-space: nowrap }
svg { position: absolute; inset: 0; width: 100%; height: 100%; overflow: visible }

.line { fill: none; stroke: var(--blue); stroke-width: 2; stroke-linejoin: round; vector-effect: non-scaling-stroke }
.area { fill: var(--blue-wash) }
.planned .line { stroke-width: 1.5; stroke-dasharray: 3 3 }
.planned .area { opacity: 0.35 }
.extra .line { stroke: var(--red) }
.extra .area { fill: var(--red); opacity: 0.45 }

.overtime {
  position: absolute;
  inset-block: 0;
  background: repeating-linear-gradient(135deg, var(--red) 0 1px, transparent 1px 6px);
  opacity: 0.25;
}

.held { position: absolute; inset-block: 0; min-width: 2px }
.held, .hold-key::before { background: var(--ochre); opacity: 0.3 }

.hold-key { inset: -3.5rem auto auto 0; display: flex; gap: 0.25rem; color: var(--soft-ink); font-size: 0.92em }
.hold-key.right { inset-inline: auto 0 }
.hold-key::before { content: ""; width: 0.75rem }

.count-tick, .time-tick { position: absolute; color: var(--soft-ink); font-size: 0.92em }
.count-tick { inset-inline: 0; border-bottom: 1px solid color-mix(in srgb, var(--ink) 11%, transparent) }
.time-tick {
  top: 100%;
  padding-top: 0.45rem;
  translate: -50%;
  background: linear-gradient(var(--ink), var(--ink)) top / 1px 0.35rem no-repeat;
}

/* A flag spans from the left edge to its pole. Words that don't fit spill over to the right. */
.flag { inset: -2.5rem auto 0 0; display: flex; align-items: start; border-right: 1.5px solid; font-weight: 700 }
.flag.high { top: -3.5rem }
.flag span { z-index: 1; margin-left: auto; padding-right: 0.3rem; background: var(--background) }
.flag.call { color: var(--ochre) }
.flag.extra { color: var(--red) }

.mark {
  width: 0.65rem;
  height: 0.65rem;
  translate: -50% 50%;
  border: 2px solid var(--background);
  border-radius: 50%;
  background: var(--blue);
  color: var(--blue);
}

.mark span {
  position: absolute;
  right: 0.4rem;
  bottom: 0.15rem;
  paint-order: stroke;
  -webkit-text-stroke: 4px var(--background);
}

.mark.early span { right: auto; left: 0.9rem }
.peak span { bottom: 0.45rem }
.present b { font-size: 1.9em; line-height: 1; letter-spacing: -0.02em }

/* After the peak the count sits on the line, and needs a backing. */
.falling span {
  bottom: 0.4rem;
  padding: 0.1rem 0.4rem;
  border-radius: 0.3rem;
  background: var(--blue);
  color: var(--background);
  -webkit-text-stroke: 0;
}

.falling b { font-size: 1.5em }

@media (max-height: 44rem) {
  .plot { height: max(3.5rem, 100svh - 36.5rem) }
}

@media (min-width: 56rem) {
  .chart { font-size: 0.8rem }
  .plot { height: 13rem }
}

@media print {
  .chart { print-color-adjust: exact; break-inside: avoid }
  .plot { height: 10rem }
}
