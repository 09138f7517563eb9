.summary { display: grid }
.summary > * { margin: 0 }
.part { display: flex; align-items: center; gap: 0.4rem; color: var(--series); font-weight: 600 }

.headline {
  display: flex;
  flex-wrap: wrap;
  align-items: center;
  column-gap: 0.4rem;
  min-height: 2.6rem;
  font: 600 2rem/1.1 var(--font-heading);
}
.headline:not(.unknown)::after {
  content: "typical";
  margin-top: 0.6rem;
  color: var(--muted-foreground);
  font: 0.8rem var(--font-sans);
}
.unknown { color: var(--muted-foreground); font-size: 1.2rem }

.verdict { margin: 0; color: var(--muted-foreground); font: italic 1.15rem/1.3 var(--font-heading) }
.verdict:is(.morning, .afternoon) { color: var(--series); font-weight: 600 }
