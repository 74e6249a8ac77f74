.reading { display: flex; align-items: center; justify-content: space-between; gap: 0.5rem }

.zone { font-size: 1.15rem; font-variant-numeric: tabular-nums; white-space: nowrap }
.zone[data-zone="cold"] { color: var(--cold) }
.zone[data-zone="cool"] { color: var(--cool) }
.zone[data-zone="warm"] { color: var(--warm) }

.string-heat { display: flex; align-items: center; gap: 0.5rem; font-size: 0.8rem; font-weight: 400; color: var(--faint); white-space: nowrap }
.string-heat meter { width: 4.2rem }

.forecast { display: block; width: 100%; height: clamp(4.2rem, 12dvh, 6rem); border-radius: 10px }

.advice { margin: 0; padding: 0.15rem 0; border-radius: 8px; font-size: 0.92rem; text-align: center }
.advice.urgent { background: #c92a2a; color: #fff; font-weight: 700 }

.ledger { padding: 0.8rem 0.9rem; border: 1px solid var(--line); border-radius: 18px; background: var(--panel) }
.ledger h2 { margin: 0 0 0.5rem; font: 400 0.85rem var(--font-sans); letter-spacing: 0; color: var(--faint) }

.in-syrup { --share: #b9a2e8 }
.on-string { --share: var(--gold) }
.at-bottom { --share: var(--warm) }

.shares { display: flex; height: 0.55rem; overflow: hidden; border-radius: 1rem }
.shares i { background: var(--share) }

.ledger dl { display: grid; grid-template-columns: repeat(3, 1fr); gap: 0.3rem; margin: 0.5rem 0 0; container-type: inline-size }
.ledger dl div { display: flex; flex-direction: column-reverse; align-items: start }
.ledger dd { margin: 0; font-size: 1.1rem; font-weight: 700; font-variant-numeric: tabular-nums; color: var(--share) }
.ledger dt { font-size: 0.78rem; color: var(--faint) }

@media (max-height: 46rem) {
  .ledger { padding-block: 0.5rem }
}

@media (max-width: 52rem) {
  .forecast { height: 3.8rem }
  .advice { font-size: min(0.92rem, 4.2vw) }
  .ledger { grid-area: 4 / 1 / auto / -1; margin-bottom: 0.8rem }
}

@media (max-width: 52rem) and (max-height: 44rem) {
  .forecast { height: 3.2rem }
}

@media (max-height: 36rem) and (min-width: 34rem) and (min-aspect-ratio: 4/3) {
  .zone { font-size: 1rem }
  .string-heat { gap: 0.3rem; font-size: 0.72rem; line-height: 1; white-space: normal; text-align: end }
  .string-heat meter { flex: none; width: 2.8rem }
  .forecast { height: 15dvh }
  .advice { padding: 0; font-size: min(0.8rem, 1.9vw) }
  .ledger { grid-area: 4 / 1; position: relative; margin: 0; padding: 0.3rem 0.6rem; border-radius: 14px; line-height: 1.2 }
  .ledger h2 { margin-bottom: 0.2rem; font-size: 0.72rem }
  .shares { height: 0.35rem }
  .ledger dl { margin-top: 0.2rem }
  .ledger dd { font-size: 0.9rem }
  .ledger dt { font-size: 0.68rem; white-space: nowrap }

  /* Where the whole labels would run together, each keeps just its last word. */
  @container (max-width: 15rem) { .ledger dt span { display: none } }
}
