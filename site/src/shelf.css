.shelf { --row: 8.3rem; display: flex; flex: 1; flex-direction: column; position: relative; min-height: 0; overflow: hidden }

h2 { margin: 0 0 0.3rem; font-size: 1.2rem }
h2 small { margin-left: 0.3rem; font: 0.8rem var(--font-sans); letter-spacing: 0; color: var(--faint) }

/* The planks are the list's background, so there's always one under each row. */
ul {
  display: grid;
  grid-template-columns: repeat(auto-fill, 4.6rem);
  grid-auto-rows: var(--row);
  justify-content: space-evenly;
  min-height: var(--row);
  margin: 0;
  padding: 0;
  overflow-y: auto;
  background: linear-gradient(#0000 calc(100% - 0.9rem), #b47a4e 0, #6b4229 calc(100% - 0.25rem), #0006 0, #0000) 0 0 / 100% var(--row) local;
  list-style: none;
  outline: none;
  scrollbar-width: thin;
}

li { margin: 0; padding-top: 0.4rem }
p { position: absolute; inset: 5rem 0 auto; margin: 0; font-size: 0.9rem; font-style: italic; text-align: center; color: var(--faint) }

.jar {
  display: block;
  position: relative;
  width: 4.3rem;
  height: 7rem;
  margin: 0 auto;
  padding: 0;
  border: 0;
  border-top: 0.4rem solid #c8964f;
  border-radius: 5px 5px 12px 12px;
  background: linear-gradient(90deg, #ffffff26, #ffffff08 25% 80%, #ffffff1c);
  box-shadow: inset 0 0 0 1px #ffffff30;
  font-size: 0.7rem;
  transition: translate 120ms;
}

.jar:hover { translate: 0 -3px }
.jar canvas { display: block; width: 4.3rem; height: 6.4rem }
.jar :global(.stars) { position: absolute; inset: auto 0 0; line-height: 1.2; text-align: center }
.sold { display: grid; justify-items: center; position: absolute; inset: auto 0 0; border-radius: 0 0 12px 12px; background: var(--panel); line-height: 1.2 }

.jar::after { content: "✦"; position: absolute; top: 28%; left: 34%; color: #fff; scale: 0; animation: twinkle 3.1s infinite }
li:nth-child(2n) .jar::after { top: 52%; left: 52%; animation-delay: 1.1s }
li:nth-child(3n) .jar::after { top: 18%; left: 50%; animation-delay: 2s }

@keyframes twinkle { 10% { scale: 1.2 } 20% { scale: 0 } }
@media (prefers-reduced-motion: reduce) { .jar::after { animation: none } }

@media (max-width: 52rem) {
  .shelf { grid-area: 5 / 1 / auto / -1 }
}

@media (max-height: 36rem) and (min-width: 34rem) and (min-aspect-ratio: 4/3) {
  .shelf { grid-area: 2 / 3 }
  h2 { margin: 0; font-size: 0.95rem }
}

@media (max-height: 30rem) and (min-width: 34rem) and (min-aspect-ratio: 4/3) {
  .shelf { --row: 4.7rem }
  ul { grid-template-columns: repeat(auto-fill, 2.6rem) }
  li { padding-top: 0.2rem }
  p { top: 2.2rem; font-size: 0.8rem }
  .jar { width: 2.25rem; height: 3.6rem; border-top-width: 0.25rem; font-size: 0.55rem }
  .jar canvas { width: 2.25rem; height: 3.35rem }
  .sold > span { display: none }
}
