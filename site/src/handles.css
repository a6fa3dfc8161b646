.handle { cursor: pointer; outline: none }
.target { fill: transparent }

.arrow {
  fill: #ff9d1c;
  stroke: var(--ink);
  stroke-width: 2.5;
  stroke-linejoin: round;
  /* It grows back from its tip, and so never over the wing. */
  transform-origin: 0 -48px;
}

.jamming .arrow { fill: var(--alarm) }

.muted-arrow .arrow { scale: .7; opacity: .55 }
.handle:hover .arrow, .handle:focus-visible .arrow { scale: 1.45; opacity: 1 }
.handle:focus-visible .target { fill: rgb(255 157 28 / .3); stroke: var(--ink); stroke-width: 2 }

.hinted .arrow { fill: #5cf08a; scale: 1.35; opacity: 1 }

.beacon {
  fill: rgb(92 240 138 / .3);
  stroke: #0c9c45;
  stroke-width: 3;
  transform-origin: 0 -40px;
  /* It spreads over other arrows, which have to get their own clicks. */
  pointer-events: none;
}

@media (prefers-reduced-motion: no-preference) {
  .arrow { transition: scale .12s, opacity .12s }
  .beacon { animation: pulse .7s ease-in-out infinite alternate }
}

@keyframes pulse { to { scale: 1.25 } }
