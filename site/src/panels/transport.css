.transport { display: flex; flex-wrap: wrap; align-items: center; gap: .5rem; padding: .625rem .75rem }
.primary { min-width: 9.5rem }
input { flex: 1 1 4rem; width: auto; min-width: 0 }
.clock { min-width: 3.25rem; text-align: end }

.tally {
  display: grid;
  grid-template-columns: repeat(5, 1fr);
  gap: 0;
  margin: 0;
  border-top: 1px solid var(--border);

  > div { display: grid; grid-template-columns: 1fr auto; align-content: start; align-items: baseline; padding: .375rem .75rem .5rem }
  > div + div { border-inline-start: 1px solid var(--border) }
}

dt { color: var(--muted-foreground); font-weight: normal }
dd { margin: 0; font-weight: 700 }
.blocks { grid-column: 1 / -1; display: grid; grid-template: 8px / repeat(20, 1fr); gap: 1px; margin-top: 2px; background: var(--background) }
i { background: var(--block) }

.waiting { --block: #b39b7c }
.held { --block: #d99a2b }
.airborne { --block: #4f8fcf }
.laid { --block: #c1532f }
.dropped { --block: light-dark(#4a413b, #b8aea6) }

@media (width < 36rem) {
  .transport > button { flex: 1 1 40% }
  .tally > div { grid-template-columns: 1fr; padding-inline: .375rem; text-align: center }
  .blocks { gap: 0 }
  dt { font-size: .8rem }
}

/* Where a count fits beside its label, that brings the dials nearer to the picture. */
@media (23rem <= width < 36rem) {
  .transport { row-gap: .375rem; padding-block: .375rem }
  .tally > div { grid-template-columns: 1fr auto; padding: .125rem .2rem .25rem; font-size: .8rem; text-align: start }
  .blocks { margin-top: 0 }
  dt { font-size: .7rem }
}
