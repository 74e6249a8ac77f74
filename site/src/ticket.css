.ticket {
  display: grid;
  grid-template-columns: minmax(0, 1fr);
  gap: 0.6rem;
  padding: 1rem 1rem 1.3rem;
  border-radius: 6px 6px 0 0;
  background: var(--cream);
  color: #35203a;
  --pencil: #6d5668;
  /* The bottom edge is torn off a pad. */
  mask: conic-gradient(from -45deg at bottom, #0000, #000 1deg 89deg, #0000 90deg) 50% 1px / 14px 100% repeat-x;
}

.tip, .bonuses { margin: 0; padding: 0; list-style: none }
.ticket small { color: var(--pencil) }

header { display: flex; justify-content: space-between; gap: 0.7rem }
h2 { margin: 0.1rem 0 0.3rem; font-size: 1.6rem; line-height: 1.1 }
blockquote { margin: 0; padding: 0; border: 0; color: inherit; font: italic 1rem/1.25 var(--font-heading) }
cite { display: block; margin-top: 0.25rem; font: 0.8rem var(--font-sans); color: var(--pencil) }
canvas { flex: none; width: 5.4rem; height: 8.4rem; border-radius: 8px; background: var(--wall) }

.tip { display: flex; gap: 0.45rem; font-size: 0.88rem; line-height: 1.3 }
.tip :global(svg) { flex: none; color: #a8620a }

.bonuses { display: flex; flex-wrap: wrap; justify-content: space-between; gap: 0 0.5rem; font-size: 0.8rem; font-variant-numeric: tabular-nums; color: #8a4f05 }
.bonuses li { margin: 0 }
.bonuses .lost { color: var(--pencil); text-decoration: line-through }

footer { display: flex; flex-wrap: wrap; gap: 0.4rem }

/* This has a row to itself, so that Snap doesn't move when a snap changes its label. */
footer button { flex: 1 1 100%; background: #35203a14 }
footer .primary { border-color: #12733f; background: #12733f; color: #fff; font-weight: 700 }

@media (max-height: 46rem) {
  .ticket { gap: 0.35rem; padding-top: 0.7rem }
  canvas { width: 4.3rem; height: 6.7rem }
}

/* On a phone, what doesn't fit is the small print, so that goes below the buttons. */
@media (max-width: 52rem) {
  .ticket { grid-area: 2 / 1; align-self: start; position: relative; gap: 0.4rem; max-height: 100%; padding: 0.6rem 0.55rem 1rem; overflow-y: auto; font-size: 0.85rem }
  h2 { font-size: 1.2rem }
  .tip { order: 1; font-size: 0.8rem }
  .small-print { order: 2 }
  .tip :global(svg) { display: none }
  footer { gap: 0.25rem }
  footer button { padding-inline: 0; font-size: 0.85rem }
}

@media (max-width: 36rem) {
  header { display: block }
  blockquote { display: none }
  canvas { display: block; width: 100%; height: 6rem }
}

@media (max-width: 36rem) and (max-height: 48rem) {
  canvas { display: none }
}

@media (max-width: 52rem) and (max-height: 44rem) {
  .ticket { gap: 0.25rem; padding-top: 0.4rem }
  h2 { margin: 0 }
  blockquote { display: none }
  canvas { width: 2.4rem; height: 3.4rem }
}

/* The same goes for a phone on its side. */
@media (max-height: 36rem) and (min-width: 34rem) and (min-aspect-ratio: 4/3) {
  .ticket { grid-area: 1 / 1 / 4; align-self: start; position: relative; gap: 0.3rem; max-height: 100%; padding: 0.4rem 0.6rem 0.9rem; overflow-y: auto; font-size: 0.85rem; scrollbar-width: thin; container-type: inline-size }
  header { display: flex }
  h2 { margin: 0; font-size: 1.2rem }
  canvas { display: block; width: 3.6rem; height: 5.6rem }
  .bonuses { font-size: 0.72rem }
  .tip { order: 1; font-size: 0.78rem }
  .ticket .small-print { order: 2; font-size: 0.7rem }
  footer { flex-wrap: nowrap; gap: 0.25rem }
  footer button { flex: 1; min-width: 0; padding-inline: 0; font-size: 0.85rem; line-height: 1; white-space: normal }

  /* Where the buttons don't fit in a row, they take two low ones. */
  @container (max-width: 13rem) {
    footer { --button: clamp(1.7rem, 16dvh - 1.6rem, 2.6rem); flex-direction: column; gap: 0.15rem 0.25rem }
    footer button { flex: auto; height: var(--button); min-height: 0; padding-block: 0 }
  }
}

@media (max-height: 30rem) and (min-width: 34rem) and (min-aspect-ratio: 4/3) {
  blockquote { display: none }
  canvas { width: 1.9rem; height: 2.6rem }
}
