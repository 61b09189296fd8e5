/* A correction is a filled amber box, so what's only coming is a blue outline. */
.coming { border: 1px dashed; background: none; color: light-dark(#1e4fa3, #9cc3ff) }
.plan { margin: 0.35rem 0 0; padding: 0.4rem 0.6rem; border-radius: 0.6rem; font-size: 0.875rem }
.notices { padding: 0.65rem 0.9rem; border-radius: 0.6rem }
.heading { display: flex; align-items: center; gap: 0.4rem; margin: 0; font-weight: 600 }
ul { margin: 0; padding: 0; list-style: none }
li { margin: 0.4rem 0 0 }
small { display: block }
