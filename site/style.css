@import "stet/look";

@palette { color: #d4a94f; gray: warm }

:root {
  color-scheme: dark;
  --night: #0c1d1f;
  --ink: #1c2326;
  --cream: #f7eeda;
  --cream-dim: #c9c2ad;
  --brass: #d4a94f;
  --brass-light: #f3d88e;
  --brass-dark: #8a6724;
  --alarm: #e0281c;
  --uniform: #cf3340;
  --sapphire: #2c6fdb;
  --jade: #12946a;
  --amethyst: #9b4fd0;
  --font-heading: "Didot", "Bodoni MT", "Playfair Display", Georgia, "Liberation Serif", serif;
}

body {
  background:
    radial-gradient(ellipse at 60% 50%, rgb(38 84 80 / .5), transparent 65%) fixed,
    repeating-conic-gradient(from 0deg at 60% 125%, #0c1d1f 0 3deg, #0e2224 3deg 6deg) fixed,
    var(--night);
  color: var(--cream);
}

h1, h2, h3, p { margin: 0 }

.eyebrow { color: var(--brass); font-size: .72rem; letter-spacing: .2em; text-transform: uppercase }

button:not(.plain, .primary, .ghost) {
  border: 1px solid var(--brass-dark);
  background: #132b2c;
  color: var(--cream);

  &:hover:enabled { border-color: var(--brass-light); background: #1b3a3a }
}

/* A lobby and the drawing board share these. */
.story { color: var(--cream-dim); font-size: 1.02rem }
h2 { font-family: var(--font-heading); font-size: clamp(1.45rem, 3vw, 2.2rem); font-weight: 400; line-height: 1.1 }

/* The line keeps its height while it's empty, so that the lobby never changes size. */
.report { min-height: 1.5em; text-align: center; text-wrap: balance; font-size: 1.02rem }
.controls { display: flex; justify-content: center; gap: .5rem }

/* Toasts keep clear of the buttons: below the elevator's panel, or on a short screen, over the hotel's name. */
@media (min-width: 761px) {
  .toasts { --toasts-inset: auto auto 1rem 1rem }
  .toast { max-width: 17rem }
}

@media (orientation: landscape) and (max-height: 560px) {
  .toasts { --toasts-inset: .2rem auto auto .9rem }
  .toast { max-width: none }
}

@media (max-width: 760px) and (orientation: portrait) and (max-height: 760px) {
  .toasts { --toasts-inset: .2rem .9rem auto .9rem }
}

@media (max-width: 760px), (orientation: landscape) and (max-height: 560px) {
  .story, .report { font-size: .92rem }
  .report { min-height: 3em }
  .controls { gap: .35rem }
  .controls button { flex: 1; min-height: 2.75rem; padding-inline: .3rem }
}
