.handle { cursor: grab }
.handle.held { cursor: grabbing }
.target { r: calc(var(--pixel) * 24); fill: transparent }
.knob { r: calc(var(--pixel) * 7); fill: var(--tunic); stroke: #fff; stroke-width: calc(var(--pixel) * 2.5); filter: drop-shadow(0 1px 3px #0009); transition: r .1s }
.handle:hover .knob, .held .knob { r: calc(var(--pixel) * 10) }

@media (prefers-reduced-motion: no-preference) {
  .hint { animation: beckon 1s ease-in-out infinite alternate }
}

@keyframes beckon {
  to { translate: 0 -6px }
}
