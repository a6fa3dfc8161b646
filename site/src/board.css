.outer-trim { stroke: var(--brass-dark); stroke-width: 36; stroke-linejoin: bevel }
.inner-gap { stroke: var(--night); stroke-width: 32; stroke-linejoin: bevel }
.inner-trim { stroke: var(--brass); stroke-width: 16; stroke-linejoin: bevel }
.tile { fill: #f7eeda; stroke: #d9c9a4; stroke-width: 1 }
.tile.shaded { fill: #efe2c6 }
.stud { fill: var(--brass-light); stroke: var(--brass-dark); stroke-width: 2.5 }

/* A click goes through whatever stands on a tile. */
g, .stud { pointer-events: none }
