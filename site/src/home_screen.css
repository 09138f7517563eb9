h1 { font-size: clamp(1.8rem, 4vw, 2.6rem) }
header hgroup { flex-grow: 99 }
.search { display: grid; flex: 1 1 17rem }

.counters {
  display: grid;
  grid-template-columns: repeat(auto-fill, minmax(min(21rem, 100%), 1fr));
  gap: 1.25rem;
}

/* The cards in a row share their lines, so their figures and charts are level. */
article {
  position: relative;
  display: grid;
  grid-row: span 3;
  grid-template-rows: subgrid;
  gap: 0.9rem;
}
article > * { min-width: 0; margin-block: 0 }
.summaries { --gap: 0.6rem; justify-content: space-between }
article:hover { border-color: var(--ring) }

/* The link covers its whole card. */
h2 a { color: inherit; font-size: 1.35rem; text-decoration: none }
h2 a::after { content: ""; position: absolute; inset: 0; z-index: 2 }
