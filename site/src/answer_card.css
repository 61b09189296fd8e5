.chute-tag {
  padding: 0.12rem 0.6rem;
  border-radius: 1rem;
  background: var(--chute);
  color: white;
  font-size: 0.875rem;
  font-weight: 600;
  white-space: nowrap;
  print-color-adjust: exact;
}

/* It looks like a ruled index card, in dark mode too. */
.answer-card {
  overflow: hidden;
  border: 1px solid #ddd5bf;
  border-radius: 0.5rem;
  background: #fffdf5;
  color: var(--ink);
  box-shadow: 0 3px 10px #0001;
}

.answer-card h3 { margin: 0; padding: 0.8rem 1rem; border-bottom: 2px solid #f0908a; font-size: 1.05rem }
.answer-card > p { margin: 0; padding: 1.5rem 1rem }
.use-from { padding: 0.6rem 1rem; border-bottom: 2px solid #f0908a; font-weight: 700 }
ol, ul { margin: 0; padding: 0; list-style: none }
ol li { display: flex; align-items: center; gap: 0.5rem; margin: 0; padding: 0.6rem 1rem }
ol li + li { border-top: 1px solid #d5e4f2 }
.line-number { flex: none; min-width: 1.2rem; color: #6b6553 }
.material { flex: 1 }
.wrong { background: #fff0c2 }
.wrong b { color: #9a3b00 }

@media print {
  .answer-card { max-width: 13cm; box-shadow: none }
}

.correction { margin: 0 }
.corrections { display: grid; gap: 0.5rem }

.corrections li {
  margin: 0;
  padding: 0.65rem 0.9rem;
  border: 1px solid light-dark(#efcf7a, #6b5514);
  border-radius: 0.6rem;
  background: light-dark(#fff6d9, #382d0c);
}
