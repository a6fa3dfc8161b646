@import "stet/look";

@palette { color: #d4a94f; gray: warm }

:root {
  color-scheme: dark;
  --night: #0c1d1f;
  --ink: #1c2326;
  --cream: #f7eeda;
  --cream-dim: #c9c2ad;
  --brass: #d4a94f;
  --brass-light: #f3d88e;
  --brass-dark: #8a6724;
  --alarm: #e0281c;
  --uniform: #cf3340;
  --sapphire: #2c6fdb;
  --jade: #12946a;
  --amethyst: #9b4fd0;
  --finger: 2.75rem;
  --font-heading: "Didot", "Bodoni MT", "Playfair Display", Georgia, "Liberation Serif", serif;
}

body {
  background:
    radial-gradient(ellipse at 60% 50%, rgb(38 84 80 / .5), transparent 65%) fixed,
    repeating-conic-gradient(from 0deg at 60% 125%, #0c1d1f 0 3deg, #0e2224 3deg 6deg) fixed,
    var(--night);
  color: var(--cream);
}

h1, h2, h3, p { margin: 0 }

.eyebrow { color: var(--brass); font-size: .72rem; letter-spacing: .2em; text-transform: uppercase }

button:not(.plain, .primary, .ghost) {
  border: 1px solid var(--brass-dark);
  background: #132b2c;
  color: var(--cream);

  &:hover:enabled { border-color: var(--brass-light); background: #1b3a3a }
}

/* A lobby and the drawing board share these. */
.story { color: var(--cream-dim); font-size: 1.02rem }
h2 { font-family: var(--font-heading); font-size: clamp(1.45rem, 3vw, 2.2rem); font-weight: 400; line-height: 1.1 }

/* The words keep their lines while they're empty, so that the lobby never changes size. */
.report {
  min-height: calc(var(--report-lines, 1) * var(--room-per-line, 1.5em));
  text-align: center;
  text-wrap: balance;
  font-size: 1.02rem;
}

.controls { display: flex; justify-content: center; gap: .5rem }

/*
 * What each kind of screen gets. A phone gets the block for every phone, and then at most one of the
 * three after it. A view's own sheet comes after this one, so a selector here that outranks it names
 * a parent too. Toasts are put wherever they keep clear of the buttons.
 */

/* A laptop or a tablet has its toasts below the elevator's panel. */
@media (width >= 761px) and (height > 560px) {
  .toasts { --toasts-inset: auto auto 1rem 1rem }
  .toast { max-width: 17rem }
}

/* On a small one, words that took a second line would move the lobby, just as a hint brought Way back. */
@media (760px < width <= 960px) and (height > 560px) {
  .stage { --report-lines: 2 }
}

/* Every phone, and any window that's as narrow or as low. */
@media (max-width: 760px), (orientation: landscape) and (max-height: 560px) {
  :root { --page-top: .7rem; --page-gap: .9rem; --report-lines: 2 }
  .story, .report, .notice { font-size: .92rem }
  .controls { gap: .35rem }
  .controls button { flex: 1; min-height: var(--finger); padding-inline: .3rem }

  .hotel .stage {
    --notice: var(--finger);
    /* An upright phone's lobby gives up whatever height the buttons need to be on the screen. */
    --upright-height: calc(var(--below-marquee) - .35rem);
    grid-template-rows: auto minmax(9rem, calc(min(100vw, 56dvh) - var(--taken))) var(--notice) auto auto;
  }
}

/* A tall phone, held upright. */
@media (max-width: 760px) and (orientation: portrait) and (height > 760px) {
  .stage { max-height: var(--upright-height) }
}

/* A short phone, held upright. The rest close up first, and the words have three lines, so as not to squeeze the lobby. */
@media (max-width: 760px) and (orientation: portrait) and (max-height: 760px) {
  :root { --page-top: .4rem; --page-gap: .4rem }
  .toasts { --toasts-inset: .2rem .9rem auto .9rem }
  .hotel aside { margin-top: .5rem }
  .hotel .stage { gap: .25rem; max-height: var(--upright-height) }
  .stage header { gap: .2rem .5rem }
  .stage h2 { font-size: 1.3rem }
  .stage :is(.story, .report) { line-height: 1.2 }
  .stage .report { --report-lines: 3; --room-per-line: 1.2em; align-content: center }

  /* The ending's card is taller than the lobby, so it takes the notice's empty row too. */
  .stage .ending { top: calc(50% + 1.5rem); padding-block: 1.2rem }
}

/* A phone held sideways. The lobby has the height that the marquee leaves, with the rest beside it. */
@media (orientation: landscape) and (max-height: 560px) {
  .toasts { --toasts-inset: .2rem auto auto .9rem }

  .hotel .stage {
    grid-template: minmax(0, auto) minmax(var(--notice), 1fr) auto auto / minmax(0, 1fr) clamp(19rem, 42%, 22rem);
    gap: .4rem 1rem;
    /* This fits under the smaller switches that a mouse gets. A touch screen's leave it .45rem too tall. */
    height: calc(var(--below-marquee) + .45rem);
  }

  .stage .room { grid-area: 1 / 1 / -1 }
  .stage header { column-gap: .5rem; overflow-y: auto }
  .stage h2 { font-size: 1.2rem }
  .stage .score div { padding-inline: .5rem }
  .stage .score dd { font-size: 1.4rem }
  .stage .way-out { align-self: end; height: var(--notice) }
}
