.trail { fill: none; stroke: var(--ink); stroke-width: var(--pixel); opacity: .16 }
.lost { r: calc(var(--pixel) * 3); fill: var(--fault); stroke: #fff; stroke-width: calc(var(--pixel) * .8) }
