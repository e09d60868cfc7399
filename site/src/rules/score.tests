test "the stars come at twelve bricks, at twenty, and at twenty before the mortar sets" {
  expect Score { laid: 11, ticks: 1000 }.stars(:porch) == 0
  expect Score { laid: 12, ticks: 1000 }.stars(:porch) == 1
  expect Score { laid: 19, ticks: 1000 }.stars(:porch) == 1
  expect Score { laid: 20, ticks: 2001 }.stars(:porch) == 2
  expect Score { laid: 20, ticks: 2000 }.stars(:porch) == 3
}
