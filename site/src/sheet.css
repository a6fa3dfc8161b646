svg { display: block; width: 100%; height: 100% }
.sheet { position: absolute; inset: 0; user-select: none; touch-action: manipulation }
.backing { fill: #14386b }
.rule { stroke: rgb(255 255 255 / .2); stroke-width: 1.5 }

.spot { cursor: pointer; outline: none }
.target { fill: transparent }
.spot:hover .target, .spot:focus-visible .target { fill: rgb(255 157 28 / .3); stroke: #ff9d1c; stroke-width: 3 }
.vacant .plus { stroke: #ff9d1c; stroke-width: 4; stroke-linecap: round }
