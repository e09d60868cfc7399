.crew, .pace { border: 1px solid var(--border); border-radius: var(--radius); background: var(--card) }
.crew { margin: 0; padding: 0; list-style: none }
li, .pace { margin: 0; padding: .4rem .75rem }
li { display: grid; grid-template-columns: 1fr auto; align-items: center }
li + li { border-top: 1px solid var(--border) }

h2 { display: flex; align-items: baseline; gap: .4rem; margin: 0; font-size: 1.1rem }
h2::before { content: ""; width: .65rem; height: .65rem; border-radius: 50%; background: var(--tunic) }
h2 small { color: var(--muted-foreground); font-size: .85rem; font-style: italic; font-weight: normal }
.traits { grid-column: 1 / -1; margin: 0; color: var(--muted-foreground); font-size: .75rem }

/* This line is kept while it's empty, or typing a step could move what's about to be clicked. */
.stamina { grid-column: 1 / -1; height: 1rem; line-height: 1rem }
.doomed { display: flex; align-items: center; gap: .3rem; margin: 0; color: var(--destructive); font-size: .85rem; font-weight: 700 }

.dial {
  grid-column: 1 / -1;
  display: grid;
  grid-template-columns: 3.75rem auto minmax(0, 1fr) auto 2.6rem;
  align-items: center;
  gap: .125rem;

  input { width: 100%; height: 1.5rem; min-height: 0; margin: 0 }
  b { text-align: end; white-space: nowrap }

  button {
    display: grid;
    place-items: center;
    width: 1.5rem;
    height: 1.5rem;
    min-height: 0;
    border-radius: 50%;
    color: var(--muted-foreground);
    touch-action: manipulation;
  }

  button:hover { background: var(--border) }
}

@media (pointer: coarse) {
  .dial button { width: 2.25rem; height: 2.25rem }
}
