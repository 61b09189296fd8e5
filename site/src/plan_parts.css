/* A correction is a filled amber box, so what's only coming is a blue outline. */
.coming { border: 1px dashed; background: none; color: light-dark(#1e4fa3, #9cc3ff) }
.plan { margin: 0.35rem 0 0; padding: 0.4rem 0.6rem; border-radius: 0.6rem; font-size: 0.875rem }
