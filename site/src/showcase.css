.showcase { display: grid; grid-template-columns: 1fr 1fr; gap: 1rem; width: min(44rem, 94vw); max-width: none; padding: 0 1.5rem 0 0 }

canvas { width: 100%; height: min(32rem, 80dvh); margin: 0 }

.details { display: grid; align-content: center; gap: 0.8rem; margin: 0; padding: 1.2rem 0 }
.details > * { margin: 0 }
.details :global(.stars) { font-size: 2rem; line-height: 1 }

h2 { font-size: 2rem; line-height: 1.1 }
blockquote { padding: 0; border: 0; color: inherit; font: italic 1.1rem/1.3 var(--font-heading) }
cite { display: block; margin-top: 0.2rem; font: 0.85rem var(--font-sans); color: var(--faint) }

ul { padding: 0; list-style: none; font-size: 0.92rem }
li { margin: 0.1rem 0 }
li::before { content: "✓" / "Yes:"; display: inline-block; width: 1.3rem; color: var(--cool) }
li.missed { color: var(--faint) }
li.missed::before { content: "✗" / "No:"; color: var(--warm) }

dl { display: flex; justify-content: space-between; padding: 0.6rem 0; border-block: 1px solid var(--line) }
dt { font-size: 0.78rem; color: var(--faint) }
dd { margin: 0; font-size: 1.15rem; font-weight: 700 }

footer { display: flex; flex-wrap: wrap; gap: 0.5rem }

@media (max-width: 36rem) {
  .showcase { grid-template-columns: 1fr; gap: 0; padding: 0 1.2rem }
  canvas { height: 42dvh }
  .details { padding-top: 0 }
}

@media (max-height: 30rem) and (min-width: 34rem) and (min-aspect-ratio: 4/3) {
  .showcase { grid-template-columns: 2fr 3fr; max-height: 96dvh; padding: 0 1rem 0 0 }
  canvas { height: 80dvh; align-self: center }
  .details { gap: 0.35rem; padding: 0.6rem 0 }
  .details :global(.stars), h2 { font-size: 1.4rem }
  blockquote { font-size: 0.95rem }
  ul { font-size: 0.8rem; line-height: 1.2 }
  dl { padding: 0.2rem 0; line-height: 1.25 }
}
