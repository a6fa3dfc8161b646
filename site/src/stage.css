.stage {
  /* The notice's row and its gap come out of the lobby's height, so they push nothing off a screen. */
  --notice: 2.25rem;
  --taken: calc(var(--notice) + .6rem);
  display: grid;
  grid-template: auto minmax(calc(16rem - var(--taken)), 1fr) var(--notice) auto auto / minmax(0, 1fr);
  gap: .6rem;
  min-height: 0;
}

header { display: grid; grid-template-columns: 1fr auto; gap: .3rem 1.5rem; align-items: end }
hgroup { display: grid; gap: 0 }
.story { grid-column: 1 / -1 }

.score { display: flex; margin: 0; text-align: center }
.score div { padding-inline: clamp(.55rem, 1.6vw, 1.1rem) }
.score div + div { border-left: 1px solid var(--brass-dark) }
.score div:last-child { padding-right: 0 }
.score dt { color: var(--brass); font-size: .68rem; letter-spacing: .14em; text-transform: uppercase }
.score dd { margin: 0; font-size: clamp(1.4rem, 3vw, 1.9rem); line-height: 1.15; font-variant-numeric: tabular-nums }
.score dd.over { color: #ffb25e }

.room { position: relative; outline: none }

.room > svg {
  position: absolute;
  inset: 0;
  width: 100%;
  height: 100%;
  overflow: visible;
  user-select: none;
  touch-action: manipulation;
  -webkit-tap-highlight-color: transparent;
}

.room:has(> div) > svg { opacity: .35 }

@media (prefers-reduced-motion: no-preference) {
  .room:has(> div) > svg { transition: opacity .35s }
}

.report.jammed { color: #ffab9e }

.way-out { display: flex; align-items: center; justify-content: center; gap: .8rem; outline: none }
.way-out button { flex: none; height: 100% }
.notice { color: #ffd166; font-weight: 600; line-height: 1.25 }

/* A preview's words take the row while it's empty, and otherwise sit on top of it. */
.foresight {
  position: absolute;
  padding: .1rem .6rem;
  border: 1px dashed #ffab9e;
  background: var(--night);
  color: #ffab9e;
  font-size: .92rem;
  pointer-events: none;
}

.way-out:has(.foresight) { position: relative }
.way-out:has(button) .foresight { bottom: calc(100% + .1rem) }

/* Words that took a second line would move the lobby, just as a hint brought Way back. */
@media (max-width: 960px) {
  .report { min-height: 3em }
}

@media (max-width: 760px), (orientation: landscape) and (max-height: 560px) {
  .stage { --notice: 2.75rem }
  .notice { font-size: .92rem }
}

@media (max-width: 760px) {
  .stage { grid-template-rows: auto minmax(9rem, calc(min(100vw, 56dvh) - var(--taken))) var(--notice) auto auto }
}

/* On a phone held upright, the lobby gives up whatever height the buttons need to be on the screen. */
@media (max-width: 760px) and (orientation: portrait) {
  .stage { max-height: calc(100dvh - 5rem) }
}

/* If it's short, the rest close up first. The words have three lines, so as not to squeeze the lobby. */
@media (max-width: 760px) and (orientation: portrait) and (max-height: 760px) {
  .stage { gap: .25rem; max-height: calc(100dvh - 4.2rem) }
  header { gap: .2rem .5rem }
  h2 { font-size: 1.3rem }
  .story, .report { line-height: 1.2 }
  .report { min-height: 3.6em; align-content: center }
}

/* On a phone held sideways, the lobby has the height that the marquee leaves, with the rest beside it. */
@media (orientation: landscape) and (max-height: 560px) {
  .stage {
    grid-template: minmax(0, auto) minmax(var(--notice), 1fr) auto auto / minmax(0, 1fr) clamp(19rem, 42%, 22rem);
    gap: .4rem 1rem;
    height: calc(100dvh - 4.2rem);
  }

  .room { grid-area: 1 / 1 / -1 }
  header { column-gap: .5rem; overflow-y: auto }
  h2 { font-size: 1.2rem }
  .score div { padding-inline: .5rem }
  .score dd { font-size: 1.4rem }
  .way-out { align-self: end; height: var(--notice) }
}
