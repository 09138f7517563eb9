/* These margins put the slider's thumb under the chart's cursor. */
input[type=range] { width: calc(100% - 3rem); margin: -0.75rem 0.9rem 0 2.1rem }

.readout { display: flex; flex-wrap: wrap; gap: 0.15rem 1rem; font-variant-numeric: tabular-nums }
.readout > * { flex: 1 0 14rem }
.readout span { color: var(--series) }
