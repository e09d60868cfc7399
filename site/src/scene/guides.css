.ring { fill: #fff5; stroke: #1f6b3a; stroke-width: calc(var(--pixel) * 2); transition: opacity .15s }
.ring.shut { fill: none; stroke: var(--ink); stroke-dasharray: 3 9; opacity: .4 }

.quiet {
  fill: none;
  stroke: #f2b01e;
  stroke-width: calc(var(--pixel) * 19);
  stroke-linecap: round;
  stroke-linejoin: round;
  opacity: .6;
}

.quiet.good { stroke: #4cbb6c }
.dot { r: calc(var(--pixel) * 3); fill: var(--tunic); stroke: #fff; stroke-width: var(--pixel) }
.dot.beyond { opacity: .4 }
