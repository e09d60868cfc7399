.record {
  display: grid;
  gap: .375rem;
  padding: .4rem .75rem .6rem;
  border: 1px solid var(--border);
  border-radius: var(--radius);
  background: var(--card);
}

h2, p { margin: 0 }
h2 { font-size: 1.1rem; text-wrap: wrap }
p, label { font-size: .8rem }
.sending { display: flex; flex-wrap: wrap; gap: .375rem .5rem }
.sending label { display: flex; align-items: center; gap: .25rem; font-weight: normal; white-space: nowrap }
.sending input { width: 3.5rem; min-width: 0; padding-inline: .375rem .125rem }
button { flex: 1; gap: .3rem; padding-inline: .375rem; white-space: nowrap }
