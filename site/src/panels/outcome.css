.stars { color: color-mix(in srgb, var(--muted-foreground) 32%, transparent); white-space: nowrap }
.earned { color: #d9950f }

/* This height, like each of those for narrower windows below, is what the longest result takes in
   Chromium in the narrowest window that it's for, with up to about a line to spare. With larger
   letters a result scrolls, and the room is still the same.

   To find them again after the advice changes, run the test "the longest results show whole" in
   steady.tests, with a plan that gets the longest advice. If it fails, the room is short by `left`
   less `right`, in pixels, and the width of the box that it prints tells which window that's in. */
.room { height: 5rem; overflow-y: auto; border-bottom: 1px solid var(--border); font-size: .875rem; line-height: 1.25 }
.awaited { display: grid; place-items: center; height: 100%; color: var(--muted-foreground) }

.outcome {
  display: flow-root;
  padding: .375rem .75rem;

  p { display: inline; margin-inline-end: .3em }
  button { float: inline-end; height: 2rem; min-height: 0; margin-inline-start: .5rem }
}

h2 { display: flex; flex-wrap: wrap; justify-content: space-between; gap: 0 .5rem; margin: 0 0 .125rem; font-family: var(--font-heading); font-size: 1.15rem }
p, ul, li { margin: 0; padding: 0 }

/* The second row is kept for the best score, which a result can bring. */
.goals { display: grid; grid-template-rows: auto calc(1lh + .25rem); padding-inline: .75rem; color: var(--muted-foreground); font-size: .8rem }
li { display: flex; gap: .5rem }
.best { margin-top: .25rem; color: var(--foreground) }

@media (pointer: coarse) { .outcome button { height: 2.25rem } }
@media (width < 72rem) { .room { height: 7rem } }
@media (width < 32rem) { .room { height: 8rem } }
@media (width < 24.375rem) { .room { height: 9.25rem } }
@media (width < 22rem) { .room { height: 10.25rem } }

/* On a smaller picture, a long result would cover the first throw. */
@media (width >= 72rem) {
  .on-the-sky {
    display: contents;
    line-height: inherit;

    .awaited { display: none }
    h2 { width: 100%; margin: 0; font-size: 1.3rem }
  }

  .on-the-sky .outcome {
    position: absolute;
    inset: .75rem auto auto .75rem;
    display: grid;
    justify-items: start;
    gap: .4rem;
    width: min(20.5rem, 40%);
    padding: .7rem .9rem;
    border-radius: var(--radius);
    background: var(--card);
    box-shadow: 0 4px 18px #0003;

    p, button { margin: 0 }
  }
}
