.book { width: min(40rem, 94vw); max-width: none }

/* Where it's narrow, the stars go under the title, and Close stays in the corner. */
header { display: flex; flex-wrap: nowrap; align-items: start; justify-content: space-between }
header button { flex: none }
h2 { display: flex; flex-wrap: wrap; align-items: baseline; column-gap: 0.7rem; margin: 0; font-size: 1.7rem }
h2 small { font: 0.9rem var(--font-sans); letter-spacing: 0; color: var(--gold) }
h3 { font: 0.9rem var(--font-sans); color: var(--faint) }

.market { display: flex; flex-flow: row wrap; align-items: center; gap: 0.5rem; max-width: none; margin: 0.6rem 0; padding: 0.6rem 0.8rem; border-radius: 12px; background: #ffcb611c }
.market p { flex: 1 1 14rem; margin: 0 }
.best { display: block; color: var(--gold) }
.market input { width: 6rem }
.market button { align-self: center }
.market [role="alert"] { flex-basis: 100%; font-size: 0.9rem; color: var(--warm) }

ol { display: grid; grid-template-columns: repeat(auto-fit, minmax(15rem, 1fr)); gap: 0.5rem; padding: 0; list-style: none }
li { margin: 0 }

.order { display: flex; align-items: center; gap: 0.8rem; width: 100%; padding: 0.6rem 0.8rem; border: 1px solid var(--line); border-radius: 12px; text-align: start }
.order:hover { background: #ffffff12 }
.order[aria-current="true"] { border-color: var(--gold) }
.name { display: grid; flex: 1 }
.name small { color: var(--faint) }

.flavors { display: flex; flex-wrap: wrap; gap: 0.4rem }

.swatch {
  flex: none;
  width: 1em;
  height: 1.2em;
  background-image: conic-gradient(from 20deg, #fff3 25%, #0004 0 50%, #0001 0 75%, #fff8 0);
  clip-path: polygon(40% 0, 100% 22%, 100% 72%, 60% 100%, 0 78%, 0 28%);
}

.order .swatch { font-size: 1.6rem }
