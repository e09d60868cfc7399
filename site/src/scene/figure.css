.mason { stroke: var(--ink); stroke-width: 2.5; stroke-linecap: round; stroke-linejoin: round }
.legs { fill: none; stroke: #57483e; stroke-width: 12 }
.shoes, .eye { fill: var(--ink); stroke: none }
.tunic { fill: var(--tunic) }
.apron { fill: #e9d8b4; stroke-width: 1.5 }
.belt { stroke-width: 5 }
.skin { fill: var(--skin, #f0c39b) }
.linen { fill: #fbf7ec }
.hair { fill: var(--hair) }
.sweat { fill: #c9ecff; stroke: #2f6f9f; stroke-width: 1.5 }
.arm-edge { fill: none; stroke-width: 13 }
.arm { fill: none; stroke: var(--tunic); stroke-width: 8.5 }
