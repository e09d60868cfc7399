.builder { border: 1px solid var(--border); border-radius: var(--radius); background: var(--card); outline: none }
h2, p { margin: 0 }
h2 { font-size: 1.1rem }

.chain { display: grid; gap: .25rem; padding: .4rem .75rem }
.chain :global(ul) { display: flex; flex-wrap: wrap; gap: .25rem; margin: 0; padding: 0 }
.chain :global(li) { display: flex; align-items: center; gap: 0; margin: 0; padding: 0; border: 1px solid var(--border); border-radius: var(--radius) }
.name { padding-inline-end: .125rem; text-decoration: underline 3px var(--tunic); text-underline-offset: 3px }
.stock { display: flex; flex-wrap: wrap; gap: .25rem; padding: 0 .75rem .6rem }
.stock:empty { display: none }
.stock button { gap: .125rem; padding-inline: .375rem }

.hazard {
  display: grid;
  grid-template-columns: repeat(4, minmax(0, 1fr));
  align-items: center;
  gap: 0 .375rem;
  padding: .25rem .75rem .4rem;
  border-top: 1px solid var(--border);

  h2 { grid-column: 1 / 4 }
  button { justify-self: end }
  .period { grid-column: 3 / 5 }
}

label { gap: 0; font-weight: normal }
label span { color: var(--muted-foreground); font-size: .75rem; white-space: nowrap }
input, select { width: 100%; min-width: 0; height: 1.75rem; min-height: 0; padding-block: 0 }
input { padding-inline: .375rem .125rem }

.step {
  grid-column: 1 / -1;
  display: grid;
  grid-template-columns: 3.75rem auto auto;
  justify-content: start;
  align-items: center;
  gap: .375rem;
  margin-block: .125rem;

  label { display: flex; align-items: center; gap: .3rem }
  input { width: 4.25rem }
}

@media (pointer: coarse) {
  input, select { height: 2.25rem }
}
