.zenith { stop-color: var(--zenith) }
.haze { stop-color: var(--haze) }
.horizon { stop-color: var(--horizon) }
.sun { fill: #fff6d8 }
.glow { fill: #fff6d8; opacity: .28 }
.cloud { fill: #fff; opacity: .6 }
.birds { fill: none; stroke: var(--ink); stroke-width: 1.4; stroke-linecap: round; opacity: .45 }
.hills { fill: color-mix(in srgb, #7d9c78 38%, var(--horizon)) }
.house { fill: color-mix(in srgb, #7a6a72 30%, var(--horizon)) }
.earth { fill: #8c6f4e }
.grass { fill: #7f9650 }

/* The nave is hazy, so that the arcs and the masons stand out against it. */
.nave {
  .stone { fill: color-mix(in srgb, #eadcc2 72%, var(--horizon)) }
  .pier, .flyer { fill: color-mix(in srgb, #d9c8aa 75%, var(--horizon)) }
  .roof { fill: color-mix(in srgb, #a9b3bd 65%, var(--horizon)) }
  .far-tower { fill: color-mix(in srgb, #d5cabc 62%, var(--zenith)) }
  .glass { fill: color-mix(in srgb, #a7b3c6 62%, var(--horizon)) }
  .tracery { fill: none; stroke: #efe4cf; stroke-width: .7 }
}

.joints { fill: none; stroke: #bfa67c; stroke-width: 1.5 }

.tower {
  stroke-linejoin: round;

  .face, .buttress { stroke: #7d6746; stroke-width: 2.5 }
  .face { fill: #e2cda4 }
  .buttress { fill: #d3ba8c }
  .door { fill: #7b4b2e; stroke: #4c2e1c; stroke-width: 3 }
  .slit { fill: #46527a; stroke: #c7ad7f; stroke-width: 9 }
}

.lead { fill: #3a3448 }
.pane { fill: #4f79c4 }
.pane.red { fill: #c4504a }
.pane.gold { fill: #efbf4a }
