.toolbar { justify-content: space-between }
.toolbar input { flex: 0 1 20rem; width: auto }
.samples { max-width: 30rem; margin-inline: auto }

.tiles {
  display: grid;
  grid-template-columns: repeat(auto-fill, minmax(min(16rem, 100%), 1fr));
  gap: 1.1rem;
  padding: 0;
}

.tile {
  position: relative;
  display: flex;
  flex-direction: column;
  margin: 0;
  overflow: hidden;
  border: 1px solid var(--border);
  border-radius: 1.1rem;
  background: var(--card);
  transition: box-shadow 0.15s;
}

.tile:hover { box-shadow: 0 6px 20px #0002 }
.tile-text { display: flex; flex: 1; flex-direction: column; gap: 0.3rem; padding: 0.9rem 1rem 1rem }
.tile h2 { font-size: 1.15rem }
.tile h2 a { color: inherit; text-decoration: none }
.holds { font-size: 0.875rem }

/* The title's link covers the whole tile, apart from its button. */
.tile h2 a::after { content: ""; position: absolute; inset: 0 }
.tile :global(button) { position: relative }

.tile footer {
  display: flex;
  align-items: center;
  justify-content: space-between;
  gap: 0.5rem;
  min-height: 3rem;
  margin-top: auto;
  padding-top: 0.6rem;
}

@media (max-width: 40rem) {
  .toolbar input { flex-grow: 1 }
}
