@import "stet/look";

@palette { color: #f2a93b; gray: warm }

:root {
  --radius: 12px;
  --font-heading: "Iowan Old Style", "Palatino Linotype", Palatino, Georgia, "Liberation Serif", serif;
  --wall: #1e1329;
  --panel: #150c1ed9;
  --line: #ffffff1f;
  --cream: #fbf1dc;
  --faint: #c3b2cf;
  --gold: #ffcb61;
  --cold: #9fcbff;
  --cool: #6fe3b4;
  --warm: #ff9470;
}

body { background: var(--wall) }

/* The picture fills the window, and the other parts stand to each side of the pot. */
.kitchen {
  --free: clamp(13rem, 100vw - 46rem, 22rem);
  display: grid;
  grid-template: minmax(0, 1fr) / minmax(17rem, 21rem) minmax(14rem, 34rem) minmax(17rem, 21rem);
  justify-content: center;
  gap: 0.9rem;
  position: relative;
  box-sizing: border-box;
  height: 100dvh;
  min-height: 22rem;
  padding: 2.6rem 1.5rem 2.2rem;
  background: var(--wall);
  color: var(--cream);
  outline: none;
  -webkit-user-select: none;
  user-select: none;
}

.side { display: flex; flex-direction: column; gap: 0.9rem; position: relative; min-width: 0 }
.side.left { overflow-y: auto; scrollbar-width: thin }
.side.left > * { flex: none }
.side.right { grid-column: 3 }
.side > :last-child { margin-top: auto }

h2 { font-family: var(--font-heading) }

.room, .stage {
  position: absolute;
  inset: 0;
  width: 100%;
  height: 100%;
  cursor: pointer;
  touch-action: none;
  -webkit-tap-highlight-color: transparent;
}

.masthead { display: flex; align-items: end; justify-content: space-between }
.masthead h1 { margin: 0; font-size: 2.2rem; line-height: 1; color: var(--gold); white-space: nowrap }
.masthead small { display: block; font-size: 1.05rem; font-style: italic; font-weight: 400; color: var(--faint) }

.toggles { display: flex; gap: 0.3rem; margin: 0.25rem }
.toggles [aria-pressed="true"] { background: #ffffff1c; color: var(--gold) }

.controls {
  display: grid;
  gap: 0.6rem;
  padding: 0.9rem;
  border: 1px solid var(--line);
  border-radius: 18px;
  background: var(--panel);
}

.dip {
  height: 3.6rem;
  margin-bottom: 5px;
  border: 0;
  border-radius: 14px;
  background: linear-gradient(#ffdc8a, #f4a734);
  box-shadow: 0 5px 0 #9c5c14;
  color: #3a1d05;
  font-size: 1.2rem;
  font-weight: 700;
  touch-action: none;
  transition: translate 60ms, box-shadow 60ms;
}

.dip[aria-pressed="true"] { translate: 0 4px; box-shadow: 0 1px 0 #9c5c14 }
.dip kbd { border-color: #3a1d0555; background: #ffffff40; color: inherit; font-size: 0.7rem }

@media (hover: none) { .dip kbd { display: none } }

dialog { border: 1px solid var(--line); border-radius: 20px; background: var(--wall); color: var(--cream) }
dialog button:not(.primary, .danger, .plain, .ghost) { background: #ffffff1c }
dialog::backdrop { background: #0a0510c0 }

.stars { color: #ffffff30; white-space: nowrap }
.stars .earned { color: var(--gold) }

/* A toast mustn't cover the candy, or the button that's being held. */
.toasts { --toasts-inset: auto calc(50vw - 11rem) 0 auto }

/* Nor may it cover the market's stall or the forecast, so there it narrows to the room that's free. */
.kitchen:has(.stall) .toasts { --toasts-inset: auto calc(50vw - var(--free) / 2) 0 auto; width: var(--free); min-width: 0; padding: 0.3rem }
.kitchen:has(.stall) .toast { gap: 0.2rem; padding: 0.3rem 0.2rem 0.3rem 0.6rem; font-size: 0.8rem; line-height: 1.15 }

@media (max-height: 46rem) {
  .kitchen { padding-block: 2rem 1.2rem }
  .side { gap: 0.5rem }
  .masthead h1 { font-size: 1.6rem }
}

/* In a narrower window, a title on one line would push the toggles out of their column. */
@media (max-height: 46rem) and (min-width: 60rem) {
  .masthead small { display: inline }
}

/* On a phone the ticket hangs beside the pot, with the button under both. The rest scrolls. */
@media (max-width: 52rem) {
  .kitchen {
    --ticket: max(9.6rem, 36vw);
    --around-pot: 16rem;
    --free: min(100vw - var(--ticket) - 0.5rem, 22rem);
    grid-template: auto clamp(9rem, 100svh - var(--around-pot), 135vw) auto auto auto / var(--ticket) minmax(0, 1fr);
    gap: 0.35rem;
    height: auto;
    padding: 0 0.5rem 1.5rem;
    overflow-x: clip;
  }

  .side { display: contents }
  .side > :last-child { margin-top: 0 }
  .masthead, .controls { grid-column: 1 / -1 }
  .masthead { align-items: center }
  .masthead h1 { font-size: 1.5rem }
  .masthead small { display: inline }

  /* The canvases run off the right edge, which puts the pot in the middle of the room that's left. */
  .room, .stage { grid-area: 2 / 1 / 3 / -1; left: -0.5rem; width: calc(100vw + var(--ticket)) }

  /* The picture is most of the screen, so a finger on it has to be able to scroll to the shelf. */
  .stage { touch-action: pan-y }

  .controls { grid-row: 3; gap: 0.35rem; padding: 0.5rem 0.6rem }
  .dip { height: 3.1rem }
  .toasts, .kitchen:has(.stall) .toasts { --toasts-inset: 0 0 auto auto }
}

/* A touch screen has bigger buttons, which would push the dip button off the bottom. */
@media (max-width: 52rem) and (pointer: coarse) {
  .toggles { margin-block: 0 }
}

/* The pot gets whatever height the title and the controls leave, so on a short phone they give some up. */
@media (max-width: 52rem) and (max-height: 44rem) {
  .kitchen { --around-pot: 14rem }
  .controls { gap: 0.2rem; padding-block: 0.35rem }
  .dip { height: 2.75rem }
}

/* On a phone on its side, or in any short window, everything stands beside the pot and is smaller. */
@media (max-height: 36rem) and (min-width: 34rem) and (min-aspect-ratio: 4/3) {
  .kitchen {
    grid-template: auto minmax(0, 1fr) auto auto / minmax(0, 19rem) minmax(44dvh, 1fr) minmax(0, 19rem);
    gap: 0.3rem;
    height: 100dvh;
    --free: min(50vw, 22rem);
    min-height: 19rem;
    padding: 4.5dvh 0.5rem 0.4rem;
  }

  .side { display: contents }
  .side > :last-child { margin-top: 0 }
  .room, .stage { grid-area: auto; left: 0; width: 100%; touch-action: none }
  .masthead { grid-area: 1 / 3; align-items: center; position: relative }
  .masthead h1 { font-size: 1.15rem }
  .masthead small { display: block; font-size: 0.75rem }
  .toggles { margin: 0 }
  .controls { grid-area: 3 / 3 / -1; grid-template-columns: minmax(0, 1fr); position: relative; gap: 0.2rem; padding: 0.35rem 0.5rem 0.45rem; border-radius: 14px }
  .dip { height: 2.75rem; font-size: 1.05rem }
  .toasts { --toasts-inset: auto auto 0 0 }
  .kitchen:has(.stall) .toasts { --toasts-inset: 0 0 auto auto }
}
