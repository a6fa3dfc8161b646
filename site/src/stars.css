.stars { display: inline-flex; gap: .12em }
svg { width: 1em; height: 1em; fill: rgb(247 238 218 / .14) }
svg.earned { fill: var(--brass-light) }
