.job-buttons { display: flex; flex: 1 0 auto; gap: inherit }
button { background: #35203a14 }
.snap { flex: 1 0 auto; gap: 0.3rem }
kbd { border-color: currentColor; border-radius: 4px; background: none; color: inherit; font-size: 0.65rem }

@media (hover: none), (max-width: 36rem) { kbd { display: none } }

@media (max-width: 52rem) {
  .job-buttons button { flex: 1 1 auto }
}

/* On a phone, upright or on its side. */
@media (max-width: 52rem), (max-height: 36rem) and (min-width: 34rem) and (min-aspect-ratio: 4/3) {
  .roomy button { width: auto; min-width: 0; padding-inline: 0.3rem; font-size: 0.85rem }
  .compact button { flex-grow: 1; width: auto; min-width: 1.9rem; height: var(--button); min-height: 0; padding: 0 0.25rem; font-size: 0.82rem }
  .compact .wide-only, .compact kbd { display: none }
}

@media (max-height: 36rem) and (min-width: 34rem) and (min-aspect-ratio: 4/3) {
  .job-buttons { flex: none }
  .roomy button { min-width: 2.5rem }
  .compact button { font-size: 0.85rem }
  .wide-only, kbd { display: none }

  /* These share a low row, where the ticket's own button takes another. */
  @container (max-width: 13rem) {
    .roomy button { flex: auto; height: var(--button); min-height: 0; padding-block: 0 }
  }
}
