.stars { color: color-mix(in srgb, var(--muted-foreground) 32%, transparent); white-space: nowrap }
.earned { color: #d9950f }

.outcome {
  display: grid;
  justify-items: start;
  gap: .4rem;
  padding: .7rem .9rem;
  border-bottom: 1px solid var(--border);
  background: var(--card);
}

h2 { display: flex; flex-wrap: wrap; justify-content: space-between; gap: 0 .5rem; width: 100%; margin: 0; font-family: var(--font-heading); font-size: 1.3rem }
p, ul, li { margin: 0; padding: 0 }
.goals { padding-inline: .75rem; color: var(--muted-foreground); font-size: .8rem }
li { display: flex; gap: .5rem }
.best { margin-top: .25rem; color: var(--foreground) }

/* On a wide screen this lies on the sky, unless something has been built there. */
@media (width >= 44rem) {
  .on-the-sky {
    position: absolute;
    inset: .75rem auto auto .75rem;
    width: min(20.5rem, 40%);
    border: none;
    border-radius: var(--radius);
    box-shadow: 0 4px 18px #0003;
  }
}
