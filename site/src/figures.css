.sapphire { --party: var(--sapphire) }
.jade { --party: var(--jade) }
.amethyst { --party: var(--amethyst) }
.bellhop { --party: var(--uniform) }

.figure { stroke-linecap: round; stroke-linejoin: round }
.shadow { fill: rgb(40 25 5 / .28) }
.coat { fill: var(--party); stroke: var(--ink); stroke-width: 2 }
.skin { fill: #f6d2ae; stroke: var(--ink); stroke-width: 2 }
.jade .skin { fill: #e0a97c }
.amethyst .skin { fill: #b57d55 }
.eyes { stroke: var(--ink); stroke-width: 3 }
.line { fill: none; stroke: var(--ink); stroke-width: 1.5 }
.lips { stroke: #b3202c; stroke-width: 3 }
.whiskers, .glove { fill: #fffaf0; stroke: var(--ink); stroke-width: 1.4 }
.buttons { stroke: var(--brass-light); stroke-width: 3.6 }
.braid { stroke: var(--brass-light); stroke-width: 3; stroke-linecap: butt }
.grip { fill: none; stroke: var(--ink); stroke-width: 4 }
.emblem { fill: #fffaf0 }

.car { fill: color-mix(in srgb, var(--party) 24%, #fffaf0); stroke: var(--party); stroke-width: 5 }
.grille { fill: none; stroke: var(--party); stroke-width: 2; opacity: .55 }
.sign { fill: var(--party) }

.carpet { fill: rgb(176 112 40 / .17); stroke: rgb(122 78 20 / .5); stroke-width: 1.5 }
.carpet-trim { fill: none; stroke: rgb(122 78 20 / .3); stroke-width: 5; stroke-dasharray: 2 9.912 }

.frame { fill: var(--ink) }
.glass { fill: #a9e2e0 }
.tip { fill: var(--ink) }
.hub { fill: var(--ink); stroke: var(--brass); stroke-width: 3 }
.letter { fill: var(--brass-light); font: 700 16px var(--font-heading); text-anchor: middle }
