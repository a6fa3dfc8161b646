.outer-trim { stroke: var(--brass-dark); stroke-width: 36; stroke-linejoin: bevel }
.inner-gap { stroke: var(--night); stroke-width: 32; stroke-linejoin: bevel }
.inner-trim { stroke: var(--brass); stroke-width: 16; stroke-linejoin: bevel }
.tile { fill: #f7eeda; stroke: #d9c9a4; stroke-width: 1 }
.tile.shaded { fill: #efe2c6 }
.stud { fill: var(--brass-light); stroke: var(--brass-dark); stroke-width: 2.5 }

/* A click goes through whatever stands on a tile. */
g, .stud { pointer-events: none }

.spark circle { fill: rgb(255 240 170 / .6); stroke: #ff9d1c; stroke-width: 14; stroke-dasharray: .5 1.5 }
.halo { fill: #fff6c9; stroke: var(--brass); stroke-width: 4 }
