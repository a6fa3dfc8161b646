/* What a smaller screen changes is at the end of style.css. */
.stage {
  /* The notice's row and its gap come out of the lobby's height, so they push nothing off a screen. */
  --notice: 2.25rem;
  --taken: calc(var(--notice) + .6rem);
  display: grid;
  grid-template: auto minmax(calc(16rem - var(--taken)), 1fr) var(--notice) auto auto / minmax(0, 1fr);
  gap: .6rem;
  min-height: 0;
}

header { display: grid; grid-template-columns: 1fr auto; gap: .3rem 1.5rem; align-items: end }
hgroup { display: grid; gap: 0 }
.story { grid-column: 1 / -1 }

.score { display: flex; margin: 0; text-align: center }
.score div { padding-inline: clamp(.55rem, 1.6vw, 1.1rem) }
.score div + div { border-left: 1px solid var(--brass-dark) }
.score div:last-child { padding-right: 0 }
.score dt { color: var(--brass); font-size: .68rem; letter-spacing: .14em; text-transform: uppercase }
.score dd { margin: 0; font-size: clamp(1.4rem, 3vw, 1.9rem); line-height: 1.15; font-variant-numeric: tabular-nums }
.score dd.over { color: #ffb25e }

.room { position: relative; outline: none }

.room > svg {
  position: absolute;
  inset: 0;
  width: 100%;
  height: 100%;
  overflow: visible;
  user-select: none;
  touch-action: manipulation;
  -webkit-tap-highlight-color: transparent;
}

.room:has(> div) > svg { opacity: .35 }

@media (prefers-reduced-motion: no-preference) {
  .room:has(> div) > svg { transition: opacity .35s }
}

.report.jammed { color: #ffab9e }

.way-out { display: flex; align-items: center; justify-content: center; gap: .8rem; outline: none }
.way-out button { flex: none; height: 100% }
.notice { color: #ffd166; font-weight: 600; line-height: 1.25 }

/* A preview's words take the row while it's empty, and otherwise sit on top of it. */
.foresight {
  position: absolute;
  padding: .1rem .6rem;
  border: 1px dashed #ffab9e;
  background: var(--night);
  color: #ffab9e;
  font-size: .92rem;
  pointer-events: none;
}

.way-out:has(.foresight) { position: relative }
.way-out:has(button) .foresight { bottom: calc(100% + .1rem) }
