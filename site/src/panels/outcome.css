.stars { color: color-mix(in srgb, var(--muted-foreground) 32%, transparent); white-space: nowrap }
.earned { color: #d9950f }

/* On a wide screen this lies on the sky, which is the one empty part of the picture. */
.outcome {
  position: absolute;
  inset: .75rem auto auto .75rem;
  display: grid;
  justify-items: start;
  gap: .4rem;
  width: min(20.5rem, 40%);
  padding: .7rem .9rem;
  border-radius: var(--radius);
  background: var(--card);
  box-shadow: 0 4px 18px #0003;
}

h2 { display: flex; flex-wrap: wrap; justify-content: space-between; gap: 0 .5rem; width: 100%; margin: 0; font-family: var(--font-heading); font-size: 1.3rem }
p, ul, li { margin: 0; padding: 0 }
.goals { padding-inline: .75rem; color: var(--muted-foreground); font-size: .8rem }
li { display: flex; gap: .5rem }
.best { margin-top: .25rem; color: var(--foreground) }

@media (width < 44rem) {
  .outcome { position: static; width: auto; border-bottom: 1px solid var(--border); border-radius: 0; box-shadow: none }
}
