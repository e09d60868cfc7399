.stage {
  --ink: #3b2a20;
  display: block;
  width: 100%;
  height: clamp(24rem, 100dvh - 17rem, 48rem);
  user-select: none;
}

/* The day wears on from one job to the next. */
.job-porch { --zenith: #9cc3e4; --horizon: #fde6c8 }
.job-nave { --zenith: #86bde8; --horizon: #eaf3ee }
.job-transept { --zenith: #7fb6d6; --horizon: #f7efcf }
.job-belfry { --zenith: #a5b6dc; --horizon: #ffdca6 }
.job-spire { --zenith: #b3a3d3; --horizon: #ffc9a3 }

@media (width < 56rem) {
  .stage { height: auto; max-height: 70dvh; aspect-ratio: 5 / 4 }
}
