.marks { pointer-events: none; stroke-linecap: round; stroke-linejoin: round }

@media (prefers-reduced-motion: no-preference) {
  .marks { animation: appear .15s }
}

@keyframes appear { from { opacity: 0 } }

.spin { --mark: #fff }
.spin.blamed { --mark: #ffb3a7 }
.spin.torn { --mark: #ffe14d }
.spin-edge { fill: none; stroke: var(--ink); stroke-width: 10 }
.spin-line { fill: none; stroke: var(--mark); stroke-width: 5 }
.spin-head { fill: var(--mark); stroke: var(--ink); stroke-width: 2.5 }
.burst { fill: #ffe14d; stroke: var(--ink); stroke-width: 2.5 }

.sapphire { --party: var(--sapphire) }
.jade { --party: var(--jade) }
.amethyst { --party: var(--amethyst) }
.bellhop { --party: var(--uniform) }
.track { fill: none; stroke: var(--party); stroke-width: 7; stroke-dasharray: 0 12 }
.stop { fill: var(--party); fill-opacity: .2; stroke: var(--party); stroke-width: 3.5 }

.loop-edge { fill: rgb(232 44 32 / .22); stroke: #fff; stroke-width: 7.5 }
.loop { fill: none; stroke: var(--alarm); stroke-width: 4.5 }
.preview .loop { stroke-dasharray: 6 9 }
.culprit { fill: var(--alarm); stroke: #fff; stroke-width: 3 }
.culprit.torn { stroke-width: 2 }
.culprit text { fill: #fff; stroke: none; font: 700 18px var(--font-heading); text-anchor: middle }
