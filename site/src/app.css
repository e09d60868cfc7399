main { max-width: 96rem; margin-inline: auto; padding: .75rem 1.25rem 3rem }

header {
  display: flex;
  flex-wrap: wrap;
  align-items: center;
  justify-content: space-between;
  gap: .25rem 2rem;
  margin-bottom: .75rem;
}

h1 { margin: 0; color: var(--primary-text); font-size: 1.75rem }

.job {
  display: grid;
  grid-template: "site brief" auto "site orders" auto "report orders" 1fr / minmax(0, 1fr) 21rem;
  align-items: start;
  gap: .625rem 1.25rem;
  padding: 0;
}

.shaft { grid-area: site; align-self: stretch }

/* What's in here shifts about, so the browser mustn't scroll the page to follow any of it. */
.site {
  position: relative;
  overflow: hidden;
  overflow-anchor: none;
  border: 1px solid var(--border);
  border-radius: var(--radius);
  background: var(--card);
}

/* The page goes on for a whole window below its last control, with the table or without. Otherwise
   losing the table would scroll it back, and every control in view would move. */
.report { grid-area: report; display: grid; grid-template-columns: minmax(0, 1fr); align-content: start; gap: .625rem; min-height: 100vh }
.orders { grid-area: orders; display: grid; gap: .625rem; margin-bottom: 100vh }

.brief { grid-area: brief; margin: 0; font-size: 1.05rem; font-family: var(--font-heading); line-height: 1.3 }

/* The picture rides down its shaft beside the controls. The chart is below, so it's never covered.
   The margin holds the picture until the last thrower's sliders have left the window. */
@media screen and (width >= 56rem) and (height >= 34rem) {
  .long {
    grid-template: "site brief" auto "site orders" 1fr "report ." auto / minmax(0, 1fr) 21rem;

    .site { position: sticky; top: .5rem }
    .orders { margin-bottom: 21rem }
  }
}

@media (width < 56rem) {
  main { padding-inline: .625rem }
  h1 { font-size: 1.4rem }
  .job { grid-template: "brief" "site" "orders" "report" / minmax(0, 1fr) }
  .orders { margin-bottom: 0 }
}

@media (width < 36rem) {
  header :global([role=tablist]) { justify-content: space-between; gap: 0; width: 100% }
  header :global([role=tab]) { flex: auto; flex-direction: column; justify-content: start; gap: 0; height: auto; padding-inline: 0; font-size: .8rem; line-height: 1.2 }
}
