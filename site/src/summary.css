.summary { display: grid; align-content: start }
.part { display: flex; align-items: center; gap: 0.4rem; color: var(--series); font-weight: 600 }

.headline {
  display: flex;
  align-items: center;
  min-height: 2.6rem;
  font: 600 2rem/1.1 var(--font-heading);
}
.unknown { color: var(--muted-foreground); font-size: 1.2rem }
