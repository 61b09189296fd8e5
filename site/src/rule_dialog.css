/* Only the fields and the tubs scroll, so the buttons and any refusal stay in view. */
@media screen {
  .rule-dialog[open], form { display: flex; flex-direction: column; min-height: 0 }

  /* A shadow shows that there's more below. A patch scrolls with the list, and hides it at the end. */
  .scrolling {
    margin-inline: -0.5rem;
    padding-inline: 0.5rem;
    overflow-y: auto;
    background:
      linear-gradient(var(--card), var(--card)) bottom / 100% 1.25rem no-repeat local,
      linear-gradient(transparent, #8886) bottom / 100% 1.25rem no-repeat scroll;
  }

  .scrolling :global(.badge) { max-width: 100% }
}
