/* It stays in sight down a long list, above a phone's links. */
.confirm-bar { position: sticky; bottom: 0; padding-block: 0.75rem; background: var(--background) }

@media (max-width: 40rem) {
  .confirm-bar { bottom: 3.5rem }
}
