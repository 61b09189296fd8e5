/* A picker is a row of radio buttons, each of which lies unseen over its picture. */
.picker { display: flex; flex-flow: row wrap; gap: 0.25rem }
.picker label { position: relative; display: flex; padding: 0.2rem; border: 2px solid transparent; border-radius: 0.7rem }
.picker input { position: absolute; inset: 0; width: 100%; height: 100%; margin: 0; opacity: 0; cursor: pointer }
.picker label:has(:checked) { border-color: var(--primary); background: var(--accent) }
.picker label:has(:focus-visible) { outline: 2px solid var(--ring) }
.swatch { width: 1.6rem; height: 1.6rem; border: 1px solid #8888; border-radius: 0.45rem; background: var(--paint) }
