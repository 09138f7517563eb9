.chart {
  padding: 0.75rem 1.4rem 1.75rem 2.6rem;
  color: var(--muted-foreground);
  font-size: 0.75rem;
  font-variant-numeric: tabular-nums;
  white-space: nowrap;
  print-color-adjust: exact;
}

.plot { position: relative; height: clamp(14rem, 28vw, 19rem) }
.level, .level span, .tick, .curve, svg, .gave-up, .typical, .typical span, .cursor {
  position: absolute;
}

.level { inset-inline: 0; border-top: 1px solid var(--border) }
.level span { right: calc(100% + 0.5rem); translate: 0 -50% }
.half { border-top: 1px dashed var(--input); color: var(--foreground) }
.tick { top: calc(100% + 0.4rem); translate: -50% }
.cursor { inset-block: 0; border-left: 1px solid var(--foreground); opacity: 0.5 }

/* On a phone, the last label's "min" goes under its number, to keep clear of the label before. */
@media (max-width: 24rem) {
  .chart { padding-bottom: 2.4rem }
  .tick { width: min-content; line-height: 1.2; text-align: center; white-space: normal }
}

/* A curve is cut off where a zoomed axis ends, but with room for the width of its line. */
.curve { inset: 0 }
svg { width: 100%; height: 100%; overflow: visible; clip-path: inset(-2px) }
.area { fill: var(--series); opacity: 0.07 }
.line {
  fill: none;
  stroke: var(--series);
  stroke-width: var(--line-width);
  stroke-linejoin: round;
  vector-effect: non-scaling-stroke;
}

.gave-up, .key-gave-up {
  width: 8px;
  height: 8px;
  border: 1.5px solid var(--series, currentColor);
  border-radius: 50%;
  background: var(--card);
}
.gave-up { translate: -50% -50% }

.typical { top: 50%; bottom: 0; border-left: 2px dotted var(--series); margin-left: -1px }
.typical::before, .key-typical {
  width: 12px;
  height: 12px;
  border-radius: 50%;
  background: var(--series, currentColor);
}
.typical::before { content: ""; position: absolute; translate: -7px -6px; outline: 2px solid var(--card) }
.typical span {
  z-index: 1;
  bottom: 0.25rem;
  translate: -50%;
  padding: 0 0.45rem;
  border-radius: 1rem;
  background: var(--series);
  color: var(--card);
  font-weight: 600;
}

/* The two labels are at different heights, so that equal waits don't hide each other. */
.morning .typical span { bottom: 1.6rem }

/* A bar has an upright at each end that's on the axis, and otherwise runs off the edge. */
.range { margin: -0.75rem 1.4rem 0.4rem 2.6rem; color: var(--series); print-color-adjust: exact }
.range small { display: block; margin-inline: -2.6rem -1.4rem }
.bar {
  position: relative;
  height: 13px;
  background: linear-gradient(var(--series) 0 0) center / 100% 3px no-repeat;
}
.bar::before, .bar::after { position: absolute; inset-block: 0; background: var(--series) }
.starts::before { content: ""; left: -1px; width: 2px }
.bar::after { content: ""; left: 100%; width: 1.2rem }
.ends::after { margin-left: -1px; width: 2px }
.runs-on::after { clip-path: polygon(0 5px, 40% 5px, 40% 0, 100% 50%, 40% 100%, 40% 8px, 0 8px) }
.bar:not(.ends, .runs-on)::after { inset-block: 5px; mask: linear-gradient(90deg, black, transparent) }

.compact .plot { height: 7rem }
.compact :is(.gave-up, .typical span) { display: none }

.legend {
  display: flex;
  flex-wrap: wrap;
  gap: 0.25rem 1.25rem;
  margin: 0;
  padding: 0;
  color: var(--muted-foreground);
  font-size: 0.85rem;
}
.legend li { display: flex; align-items: center; gap: 0.4rem; margin: 0 }
.key-line { width: 1.1rem; border-top: var(--line-width) solid var(--series) }
