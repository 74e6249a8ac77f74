/* It keeps clear of the foot of a phone, where a thumb may still be tapping the dip button. */
.summary {
  display: grid;
  grid-template: auto minmax(0, 1fr) auto auto / minmax(0, 1fr);
  gap: 0.7rem;
  width: min(26rem, 94vw);
  max-width: none;
  max-height: min(36rem, 100dvh - 7.5rem);
  padding: 0.9rem 1.1rem 1.1rem;
}

.summary > *, .summary p { margin: 0 }

header { display: flex; align-items: center; justify-content: space-between }
h2 { margin: 0; font-size: 1.5rem; outline: none }

.receipt { display: flex; flex-direction: column; min-height: 0; padding: 0.5rem 0.8rem; border-radius: 6px; background: var(--cream); color: #35203a }
ol { margin: 0; padding: 0; overflow-y: auto; list-style: none; scrollbar-width: thin }
li, .total { display: flex; justify-content: space-between; gap: 0.5rem; margin: 0; padding: 0.1rem 0 }
li small { color: #6d5668; white-space: nowrap }
.summary .total { margin-top: 0.3rem; padding-top: 0.3rem; border-top: 1px dashed #35203a80; font-size: 1.2rem; font-weight: 700 }

.verdict { color: var(--faint); font-size: 0.9rem }
.medal { display: flex; align-items: center; gap: 0.4rem; font: 700 1.5rem var(--font-heading) }
.medal[data-medal="bronze"] { color: #e5a071 }
.medal[data-medal="silver"] { color: #dfe6f0 }
.medal[data-medal="gold"] { color: var(--gold) }

footer { display: flex; flex-wrap: wrap; gap: 0.5rem }

@media (max-height: 30rem) and (min-width: 34rem) and (min-aspect-ratio: 4/3) {
  .summary { grid-template: auto minmax(0, 1fr) auto / minmax(0, 3fr) minmax(0, 2fr); gap: 0.4rem 1rem; width: min(36rem, 94vw); max-height: 96dvh; padding-block: 0.5rem 0.7rem }
  header, footer { grid-column: 1 / -1 }
  footer { justify-content: start }
}
