.wishes { margin: 0; padding: 0; list-style: none }
li { display: flex; align-items: center; gap: 0.45rem; margin: 0 }
small { color: var(--pencil) }
b { margin-left: auto; font-variant-numeric: tabular-nums }
.mark { display: flex; color: var(--pencil) }
.met .mark, .met b { color: #12733f }

.roomy li { padding: 0.35rem 0; border-top: 1px dashed #35203a40 }
.roomy li:last-child { border-bottom: 1px dashed #35203a40 }
.roomy b { font-size: 1.1rem }

.compact li { min-height: var(--wish) }
.compact b { font-size: 1.1em }

.sizes { margin: 0; font-size: 0.75rem; color: var(--pencil) }

@media (max-height: 46rem) {
  .roomy li { padding: 0.15rem 0 }
}

@media (max-width: 52rem) {
  small { white-space: nowrap }
  .roomy li { gap: 0.25rem; padding: 0.2rem 0 }
  .roomy small { display: block; font-size: 0.72rem }
}

@media (max-width: 36rem) {
  li { font-size: 0.78rem }
}

@media (max-width: 52rem) and (max-height: 44rem) {
  .roomy li { padding: 0.1rem 0 }
}

/* On a phone, upright or on its side. */
@media (max-width: 52rem), (max-height: 36rem) and (min-width: 34rem) and (min-aspect-ratio: 4/3) {
  .roomy li { line-height: 1.15 }
  .roomy b { font-size: 0.95rem }
  .compact li { gap: 0.2rem; line-height: 1.05 }
  .compact small { display: inline-block; font-size: 0.68rem }
}

@media (max-height: 36rem) and (min-width: 34rem) and (min-aspect-ratio: 4/3) {
  .roomy li { padding: 0.1rem 0 }
  .roomy small { display: inline }
}
