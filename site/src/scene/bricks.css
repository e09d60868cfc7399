.brick { fill: #c9562f; stroke: var(--ink); stroke-width: 2.5 }
.waiting:nth-child(3n), .laid:nth-child(4n) { fill: #b7472a }
.waiting:nth-child(4n + 1), .laid:nth-child(5n + 1) { fill: #d86d3e }
.laid { stroke: #f3e6c8; animation: set .5s }
.dropped { fill: #8d5c4a; stroke-width: 2 }
.quoins { fill: #d3ba8c; stroke: #f3e6c8; stroke-width: 2.5 }
.plumb-line { fill: #fff3; stroke: var(--ink); stroke-width: 1.5; stroke-dasharray: 5 7; opacity: .6 }
.staff { stroke: var(--ink); stroke-width: 5; stroke-linecap: round }
.pennant { fill: #efbf4a; stroke: var(--ink); stroke-width: 2.5; stroke-linejoin: round }

@keyframes set {
  from { fill: #ffe9a8 }
}
