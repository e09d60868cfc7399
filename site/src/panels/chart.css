figure { margin: 0; padding: .75rem 1rem }
figcaption { display: flex; flex-wrap: wrap; align-items: baseline; gap: 0 1rem; margin: 0 0 .5rem; color: inherit; font-size: inherit }
h2 { margin: 0; font-family: var(--font-heading); font-size: 1.15rem }
p, ol, ul, li { margin: 0; padding: 0 }

/* These words keep their room, so that a change of plan doesn't push the table down. */
.unsaid { visibility: hidden }

/* The rows span all three columns, and the plot lies over the middle one. */
.chart { --columns: 3.75rem minmax(0, 1fr) 12.5rem; display: grid; grid-template-columns: var(--columns) }
.rows { grid-area: 1 / 1 / 2 / 4; display: grid; grid-auto-rows: 1fr }
.plot { grid-area: 1 / 2; width: 100%; height: 0; min-height: 100%; overflow: visible }
.axis { grid-area: 2 / 2; position: relative; height: 1.25rem; color: var(--muted-foreground); font-size: .75rem }
.axis span { position: absolute; translate: -50%; white-space: nowrap }

.rows li { display: grid; grid-template-columns: var(--columns); align-items: center; min-height: var(--row); border-radius: 6px }
.rows b { padding-inline-start: .375rem }
.jammed { background: color-mix(in srgb, var(--destructive) 11%, transparent) }
.figures { grid-column: 3; display: flex; flex-wrap: wrap; gap: 0 .6rem; padding-inline-start: .5rem; font-size: .8rem; line-height: 1.15 }
.trouble { color: var(--fault); font-weight: 700 }

path { fill: none; vector-effect: non-scaling-stroke }
.gridline { stroke: var(--border) }
.mortar { stroke: var(--muted-foreground); stroke-dasharray: 4 3 }
.playhead { stroke: var(--foreground); stroke-width: 1.5 }
.climb { stroke: var(--muted-foreground); opacity: .8 }
.climb.failed { stroke-dasharray: 2 2 }
.holding, .turning { fill: #a08a6c; background: #a08a6c }
.turning { opacity: .35 }
.halo { stroke: var(--card); stroke-width: 11; stroke-linecap: round }
.drop { stroke: var(--fault); stroke-width: 9; stroke-linecap: round }

.legend { display: flex; flex-wrap: wrap; gap: .125rem 1.25rem; margin-top: .25rem; color: var(--muted-foreground); font-size: .8rem }
.legend li { display: flex; align-items: center; gap: .4rem }
.legend i { width: 1.1rem; height: .7rem }
.legend .dot { width: .6rem; height: .6rem; border-radius: 50%; background: var(--foreground) }
.legend .rule { width: 0; height: 1rem; border-inline-start: 1px dashed }

@media (width < 44rem) {
  figure { padding-inline: .5rem }
  .chart { --columns: 3.5rem minmax(0, 1fr) 6rem }
  .figures { font-size: .7rem }
  .halo { stroke-width: 7 }
  .drop { stroke-width: 5 }
}
