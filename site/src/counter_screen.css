.picture { display: grid; grid-template-columns: minmax(0, 1fr); gap: 1rem }

@media (min-width: 56rem) {
  .picture { grid-template-columns: 18rem minmax(0, 1fr) }
  .picture :global(.pair) { grid-template-columns: 1fr; gap: 1.5rem; margin-block: 0.5rem }
}
