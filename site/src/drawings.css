svg { fill: none; stroke: var(--ink); stroke-width: 2.2; stroke-linecap: round; stroke-linejoin: round }

.piece { flex: none; width: 2.75rem }
.piece-body, .tub-body { fill: var(--paint) }
.piece-label { fill: #fff9; stroke: #0002; stroke-width: 1 }

.tub-picture {
  display: flex;
  flex-direction: column;
  align-items: center;
  justify-content: center;
  padding: 1.25rem 1rem 1rem;
  background: color-mix(in srgb, var(--paint) 22%, var(--card));
}

.heap, .tub { width: 100%; max-width: var(--tub-width, 17rem) }
.heap { display: flex; align-items: end; aspect-ratio: 100 / 27; min-height: 0; padding-inline: 1rem; justify-content: center }
.heap .piece { flex: 0 1 37%; min-width: 0; margin: 0 -6% -9%; rotate: -10deg }
.heap .piece:nth-child(even) { rotate: 9deg; translate: 0 -6% }

.tub { position: relative }
.tub text { fill: var(--ink); stroke: none; font-size: 14px; font-weight: 800; text-anchor: middle }
.tub-sticker { fill: white }
.tub-eyes { stroke-width: 7 }
.tub-cheeks { stroke: #fff7; stroke-width: 10 }
.tub-flag { fill: #fff3c4 }

/* Black needs a lighter line to show a face, or to stand out from a dark page. */
.color-black > .tub { stroke: #a8afba }
.piece.color-black { stroke: light-dark(var(--ink), #a8afba) }
