.hotel {
  --switches-top: .3rem;
  display: grid;
  grid-template: "marquee stage" auto "panel stage" 1fr / 15.5rem minmax(0, 1fr);
  gap: 1.4rem clamp(1.8rem, 4vw, 3.5rem);
  box-sizing: border-box;
  max-width: 84rem;
  min-height: 100dvh;
  margin-inline: auto;
  padding: 1.5rem clamp(1.2rem, 3vw, 2.5rem);
  background: none;
  color: var(--cream);
  outline: none;
}

main { grid-area: stage; display: grid }
.waiting { place-self: center; padding-block: 6rem }
aside { grid-area: panel; padding: 5px }
.marquee { grid-area: marquee; display: grid; justify-items: center; gap: .5rem }

.switches { display: flex; gap: .5rem; margin-top: var(--switches-top) }

h1 {
  color: var(--brass-light);
  font-size: 1.85rem;
  font-weight: 400;
  letter-spacing: .13em;
  line-height: 1.1;
  text-align: center;
  text-transform: uppercase;
}

h1 small { display: flex; align-items: center; gap: .7rem; margin-bottom: .2rem; color: var(--brass); font-size: .8rem }
h1 small::before, h1 small::after { content: ""; flex: 1; border-top: 3px double var(--brass-dark) }

/* A phone has one column. style.css gives each kind its --page-top and --page-gap. */
@media (max-width: 760px), (orientation: landscape) and (max-height: 560px) {
  .hotel {
    grid-template: "marquee" auto "stage" auto "panel" 1fr / minmax(0, 1fr);
    gap: var(--page-gap);
    padding: var(--page-top) .9rem 1.5rem;

    /* The marquee is as tall as its switches, which on a touch screen is a finger's size. */
    --below-marquee: calc(100dvh - var(--page-top) - var(--switches-top) - var(--finger) - var(--page-gap));
  }

  .marquee { display: flex; align-items: center; justify-content: space-between }
  h1 { font-size: .95rem; text-align: left }
  h1 small { display: inline; color: inherit; font-size: inherit }
  h1 small::before, h1 small::after { content: none }
}

/* The name keeps to two lines beside the switches. */
@media (max-width: 370px) {
  h1 { font-size: .78rem; letter-spacing: .04em }
  .switches { gap: .3rem }
}
