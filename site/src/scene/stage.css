.stage {
  --ink: #3b2a20;
  --pixel: var(--laptop-pixel);
  display: block;
  width: 100%;
  height: clamp(24rem, 100dvh - 17rem, 48rem);
  touch-action: pinch-zoom;
  user-select: none;
}

.stage :global(.tag) {
  fill: var(--fault, var(--ink));
  font-size: calc(var(--pixel) * 14);
  font-weight: 700;
  text-anchor: middle;
  stroke: #fffaf0;
  stroke-width: .3em;
  stroke-linejoin: round;
  paint-order: stroke;
  pointer-events: none;
}

/* The day wears on from one job to the next. */
.job-porch { --zenith: #8fc0ea; --haze: #d5e9f3; --horizon: #fde6c8 }
.job-nave { --zenith: #7db8ea; --haze: #bfe0f5; --horizon: #eaf3ee }
.job-transept { --zenith: #74b4d8; --haze: #c6e5e6; --horizon: #f7efcf }
.job-belfry { --zenith: #a3b9e6; --haze: #f6e3d3; --horizon: #ffdca6 }
.job-spire { --zenith: #a99bd6; --haze: #f1c3c6; --horizon: #ffc9a3 }
.job-yard { --zenith: #86c3dc; --haze: #d3ece6; --horizon: #f6efd2 }
.job-challenge { --zenith: #8fa8dc; --haze: #e6d5e4; --horizon: #ffe2b4 }

@media (width < 56rem) {
  .stage { height: auto; max-height: 70dvh; aspect-ratio: 5 / 4 }
}

@media (width < 36rem) {
  .stage { --pixel: calc(var(--laptop-pixel) * 1.45) }
}
