test "the stars come at twelve bricks, at twenty, and at twenty before the mortar sets" {
  porch = Site.job(:porch)
  expect porch.stars(Score { laid: 11, ticks: 1000 }) == 0
  expect porch.stars(Score { laid: 12, ticks: 1000 }) == 1
  expect porch.stars(Score { laid: 19, ticks: 1000 }) == 1
  expect porch.stars(Score { laid: 20, ticks: 2001 }) == 2
  expect porch.stars(Score { laid: 20, ticks: 2000 }) == 3
}
