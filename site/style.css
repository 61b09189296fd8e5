@import "stet/look";

@palette { color: #15803d; gray: warm }

:root { --radius: 0.8rem; --font-size: 16px; --spacing: 4.5px; --ink: #2b2f36 }
main, dialog { overflow-wrap: anywhere }
dialog h2:focus { outline: none }
.columns > section, .planned { border-top-color: var(--border) }

/* Each chute has one color throughout, which is dark enough for white text. */
.chute-paper { --chute: #1d63c4 }
.chute-cartons { --chute: #92580f }
.chute-plastics { --chute: #c0267a }
.chute-film { --chute: #7440cc }
.chute-metals { --chute: #0e7490 }
.chute-glass { --chute: #2c7d32 }
.chute-residue { --chute: #52525b }

/* These are the colors that a material or a tub can be drawn in. */
.color-green { --paint: #4cc17a }
.color-blue { --paint: #55a8f2 }
.color-yellow { --paint: #fbcf3f }
.color-orange { --paint: #fb9a42 }
.color-red { --paint: #f2645a }
.color-pink { --paint: #f792bd }
.color-purple { --paint: #ab8af0 }
.color-brown { --paint: #c99a66 }
.color-black { --paint: #474b55 }
.color-silver { --paint: #b9c2cc }
.color-white { --paint: #f3efe6 }
.color-clear { --paint: #cdeef7 }

@media print {
  .screen-only { display: none }

  /* The look only covers the page behind a dialog, so a long one would add blank sheets. */
  .shell > header:has(~ main :modal),
  main > :has(~ :modal, ~ * :modal),
  .tub-panel:has(:modal) ~ * { display: none }
}

.welcome { text-align: center }
.welcome .tub-picture { border-radius: 1.1rem }
.welcome, .sign-in { width: 100%; max-width: 24rem; margin-inline: auto }
.signed-out { visibility: hidden }
.sign-in-again { width: 26rem; border: 0; background: none; box-shadow: none }
.sign-in-again[open] { display: grid; gap: 1rem }
.sign-in-again > .row { order: -1 }
.sign-in-again::backdrop { background: var(--background) }
