/* It stays in view, since the deleted row may have been far down the list. */
.offer { position: sticky; top: 4rem; z-index: 3 }
.offer:empty { position: absolute }

.card {
  display: flex;
  align-items: center;
  gap: 0.75rem;
  padding: 0.6rem 1rem;
  box-shadow: 0 2px 8px rgb(0 0 0 / 0.15);
}

p { flex: 1; min-width: 0; max-width: none; margin: 0; overflow-wrap: anywhere }
