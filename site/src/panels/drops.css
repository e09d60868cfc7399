.drops { padding: .75rem 1rem }
h2 { margin: 0 0 .5rem; font-family: var(--font-heading); font-size: 1.15rem }
b { color: var(--fault) }

/* This is where the table's rows become cards. Each has a line of facts, and then how close it was. */
@media (width <= 48rem) {
  .drops { padding-inline: .5rem }

  .drops :global(tbody tr) {
    display: flex;
    flex-flow: row wrap;
    align-items: baseline;
    gap: 0 .5em;
    padding: .4rem 0;
    font-size: .8rem;
    line-height: 1.35;

    &::before, &::after { content: none }
  }

  .drops :global(tbody td) {
    display: block;
    flex: none;
    min-height: 0;
    margin: 0;
    padding: 0;
    font-size: inherit;
    line-height: inherit;

    &::before { content: none }
    &:last-child { margin-inline-start: auto }
  }

  .drops :global(tbody td.wrap) { order: 1; flex-basis: 100%; color: var(--muted-foreground) }

  /* The button is as tall as its line, but takes a press from a little way around. */
  button { position: relative; height: auto; min-height: 0; font-size: inherit; line-height: inherit }
  button::after { content: ""; position: absolute; inset: -.6rem 0 -.6rem -.5rem }
}
