.chutes { columns: 26rem; column-gap: 1.25rem }

.chute-panel {
  break-inside: avoid;
  margin-bottom: 1.25rem;
  overflow: hidden;
  border: 1px solid var(--border);
  border-radius: var(--radius);
  background: var(--card);
}

h2 {
  margin: 0;
  display: flex;
  align-items: center;
  gap: 0.5rem;
  padding: 0.6rem 1rem;
  background: var(--chute);
  color: white;
  font-size: 1.05rem;
}

.chute-panel > p { padding: 1rem }
ul { margin: 0; padding: 0 }
li { display: flex; align-items: center; gap: 0.6rem; padding: 0.7rem 1rem }
li + li { border-top: 1px solid var(--border) }
li > div { flex: 1; min-width: 0 }
h3 { margin: 0; font-size: 1rem }
li p { margin: 0.15rem 0 0; font-size: 0.875rem }
