/* A phone has room for all five columns only if they're closer together, and their words wrap. */
@media (max-width: 40rem) {
  .minutes { margin-inline: 0; padding-inline: 0 }
  .minutes :global(:is(th, td)) { padding-inline: 0.5rem 0; white-space: normal }
  .minutes :global(:is(th, td):first-child) { padding-inline: 0 }
}
