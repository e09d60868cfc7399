.record {
  display: grid;
  gap: .375rem;
  padding: .4rem .75rem .6rem;
  border: 1px solid var(--border);
  border-radius: var(--radius);
  background: var(--card);
}

h2, p { margin: 0 }

/* A result can change both of these, so each has room for its longest words. */
h2 { min-height: 2lh; align-content: center; font-size: 1.1rem; text-wrap: wrap }
#copy-note { height: 3.75rem; overflow-y: auto }

#copy-note input { height: 1.75rem; min-height: 0; outline-offset: -2px }
p, label { font-size: .8rem }
.sending { display: flex; flex-wrap: wrap; gap: .375rem .5rem }
.sending label { display: flex; align-items: center; gap: .25rem; font-weight: normal; white-space: nowrap }
.sending input { width: 3.5rem; min-width: 0; padding-inline: .375rem .125rem }
button { flex: 1; gap: .3rem; padding-inline: .375rem; white-space: nowrap }
