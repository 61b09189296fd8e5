.badges { display: flex; flex-wrap: wrap; gap: 0.35rem; min-width: 0 }
.badge { height: auto; white-space: normal }
.mine { background: light-dark(#dbeafe, #17335c); color: light-dark(#1e4fa3, #bcd7ff) }

.tub-panel {
  display: grid;
  grid-template-columns: 17rem minmax(0, 1fr);
  overflow: hidden;
  border: 1px solid var(--border);
  border-radius: 1.1rem;
  background: var(--card);
}

.tub-panel > .stack { gap: 0.8rem; align-self: center; padding: 1.25rem 1.5rem }

@media (max-width: 40rem) {
  .tub-panel { --tub-width: 11rem; grid-template-columns: minmax(0, 1fr) }
  .tub-panel > .stack { padding: 1rem }
}
