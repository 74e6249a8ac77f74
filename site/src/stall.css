.stall {
  --awning: 1.7rem;
  --face: 2.9rem;
  --pencil: #6d5668;
  display: flex;
  flex-direction: column;
  position: relative;
  padding: calc(var(--awning) + 0.4rem) 0.8rem 0.5rem;
  border-bottom: 0.45rem solid #b47a4e;
  border-radius: 8px 8px 3px 3px;
  background: var(--cream);
  color: #35203a;
  line-height: 1.2;
}

/* The awning has a scallop to each stripe. */
.stall::before {
  content: "";
  position: absolute;
  inset: 0 0 auto;
  height: var(--awning);
  border-radius: 8px 8px 0 0;
  background: linear-gradient(#0003, #0000 60%), linear-gradient(90deg, #d63c4f 50%, #ffdfc2 0) 0 0 / calc(100% / 5.5) 100%;
  mask: radial-gradient(50% 45% at 50% 55%, #000 96%, #0000) 0 0 / calc(100% / 11) 100% repeat-x, linear-gradient(#000 55%, #0000 0);
}

.stall > *, .customer > * { flex: none }
.stall small { color: var(--pencil); font-family: var(--font-sans); font-weight: 400; letter-spacing: 0 }
.urgent { color: #c2182d }

header { display: flex; align-items: center; gap: 0.6rem; margin-bottom: 0.4rem }
h2 { flex: 1; margin: 0; font-size: 1.15rem; line-height: 1 }
h2 small { display: block; font-size: 0.75rem }
.clock { font-size: 1.6rem; font-variant-numeric: tabular-nums }

.till { display: flex; justify-content: end; position: relative; min-width: 3.6em; padding: 0.2em 0.4em; border: 2px solid #c8964f; border-bottom-width: 0.3em; border-radius: 0.5em 0.5em 2px 2px; background: var(--wall); color: var(--gold); font-size: 1.2rem }
.paid { position: absolute; top: 100%; right: 0; z-index: 1; padding: 0 0.3em; border-radius: 0.5em; background: #12733f; color: #fff; font-weight: 700; opacity: 0; pointer-events: none }
.ringing { animation: ring 0.5s }
.ringing .paid { animation: drop-in 1.3s ease-in }

.customer { padding: 0.4rem 0; border-top: 1px dashed #35203a40 }
.counter { display: grid; grid-template: "face name name sell" "face price wait sell" / var(--face) auto minmax(0, 1fr) auto; align-items: center; gap: 0 0.5rem; position: relative }
.portrait { grid-area: face; overflow: hidden; border-radius: 50%; background: #f1d9ae }
.portrait :global(svg) { display: block; width: 100%; height: auto; animation: step-up 0.4s ease-out }
h3 { grid-area: name; align-self: end; margin: 0; font: 700 1rem/1.1 var(--font-heading); letter-spacing: 0 }
h3 small { font-size: 0.75rem }
.price { grid-area: price; display: flex; align-self: start }
.wait { grid-area: wait; align-self: start; font-variant-numeric: tabular-nums }
.wait.urgent { font-weight: 700 }

.choose { display: none; position: absolute; inset: 0; width: 100%; height: 100%; min-height: 0; padding: 0; outline-offset: -2px }

.sell { grid-area: sell; position: relative; gap: 0.3rem; padding-inline: 0.55rem; font-weight: 700 }
.sell:disabled { background: #35203a14 }
.sell:enabled { border-color: #12733f; background: #12733f; color: #fff }
.sell kbd { border-color: currentColor; background: none; color: inherit; font-size: 0.65rem }

/* There's always room for two wishes, so that a new customer doesn't move the buttons below. */
.wants { --wish: 1.3rem; min-height: calc(2 * var(--wish)); font-size: 0.85rem }

footer { display: flex; flex-wrap: wrap; align-items: center; gap: 0.15rem 0.4rem; padding: 0.4rem 0; border-top: 1px dashed #35203a40 }
.stall .bonus { flex: 99 1 5.2em; color: #8a4f05 }
.stall .bonus.lost { color: var(--pencil); text-decoration: line-through }

@keyframes ring { 15%, 55% { rotate: -7deg; scale: 1.12 } 35%, 75% { rotate: 6deg } }
@keyframes drop-in { 0%, 70% { opacity: 1; translate: 0 0 } 100% { opacity: 0; translate: 0 -60% } }
@keyframes step-up { from { translate: 0 100% } }

@media (prefers-reduced-motion: reduce) { .ringing, .portrait :global(svg) { animation: none } }
@media (hover: none) { .sell kbd { display: none } }

@media (max-height: 46rem) {
  .stall { --awning: 1.2rem; --face: 2.4rem }
  .customer, footer { padding-block: 0.2rem }
  .wants { --wish: 1.15rem }
}

/* Beside the pot, it's as small as it can be. The small print may have to be scrolled to. */
@media (max-width: 52rem), (max-height: 36rem) and (min-width: 34rem) and (min-aspect-ratio: 4/3) {
  .stall { --awning: clamp(0.55rem, 6dvh - 1.4rem, 1.4rem); --face: 1.9rem; --button: clamp(1.8rem, 10dvh - 1.6rem, 2.6rem); grid-area: 2 / 1; align-self: start; max-height: 100%; padding: calc(var(--awning) + 0.15rem) 0.4rem 0.2rem; border-bottom-width: 0.2rem; overflow-y: auto; font-size: 0.82rem; scrollbar-width: none; container-type: inline-size }
  header { gap: 0.3rem; margin-bottom: 0.15rem }
  h2 { font-size: 0.8rem }
  h2 small { font-size: 0.65rem }
  .clock { font-size: 1.15rem }
  .till { min-width: 0; padding-block: 0; font-size: 0.9rem }
  .customer, footer { padding-block: 0.12rem }
  .counter { column-gap: 0.3rem }
  h3 { font-size: 0.82rem; white-space: nowrap }
  h3 small { font-size: 0.68rem }
  .sell { width: auto; min-width: 2.2rem; height: var(--button); min-height: 0; padding: 0 0.45rem; font-size: 0.82rem }
  footer { column-gap: 0.2rem }
  .wants { --wish: 1rem; font-size: 0.75rem }
  .stall .bonus, .stall .small-print { font-size: 0.68rem; line-height: 1.05 }

  /* As it narrows, the name takes the room of the key and then the size, and at last its own row. */
  @container (max-width: 15.5rem) { .sell kbd { display: none } }
  @container (10.75rem < width <= 14rem) { h3 small { display: none } }

  @container (max-width: 10.75rem) {
    h2 small { display: none }
    .counter { grid-template: "name name name name" "face price wait sell" / 1.7rem auto minmax(0, 1fr) auto; column-gap: 0.25rem }
    .price, .wait { align-self: center }
  }
}

@media (max-height: 36rem) and (min-width: 34rem) and (min-aspect-ratio: 4/3) {
  .stall { grid-area: 1 / 1 / 4 }
}

/* On a phone, the chosen customer's wishes come below all three, so choosing doesn't move them. */
@media (max-width: 36rem), (max-height: 30rem) {
  .customer { display: contents }
  .counter { margin-inline: -0.4rem; padding: 0.06rem 0.4rem; border-top: 1px dashed #35203a40 }
  .choose { display: block }
  .chosen > * { background: #ffd98a }
  .wants { display: none; order: 1; margin-inline: -0.4rem; padding: 0.1rem 0.4rem }
  .chosen .wants { display: block }
  footer, .small-print { order: 2 }
}
