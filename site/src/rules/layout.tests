import json
import ../fixtures/layouts { belled, belled_plan, layout_of, spire_by_hand, tallest, tallest_plan }
import ../fixtures/plans { plan_of, played, solution }
import ./cause { Cause }
import ./job { Job }
import ./relay { Relay }
import ./score { Score }

// The numbers of the bricks that were dropped for a cause.
fn lost_to(relay: Relay, cause: Cause) -> List<Int> {
  relay.bricks.filter_map(brick => {
    if brick is :dropped(drop) and drop.cause == cause { some(drop.pass.brick + 1) } else { none }
  })
}

test "the porch and the spire can be built by hand" {
  expect Layout.starting().scaffold() == Job.porch.scaffold()
  expect spire_by_hand().scaffold() == Job.spire.scaffold()
  expect Score.of(played(spire_by_hand().scaffold(), solution(:spire)))
    == Score { laid: 20, ticks: 2838 }
}

test "one centimeter more costs Hob his last brick" {
  plan = plan_of([(68, 73)], 20)
  expect Score.of(played(layout_of([(:hugh, 317, 200)]).scaffold(), plan))
    == Score { laid: 20, ticks: 2043 }
  farther = played(layout_of([(:hugh, 318, 200)]).scaffold(), plan)
  expect farther.tally().laid == 19 and lost_to(farther, :tired) == [20]
}

test "a bell of any period starts as the spire's does" {
  hurried = played(belled().scaffold(), belled_plan(pace: 24))
  expect hurried.tally().laid == 11
  expect lost_to(hurried, :struck_bell) == [6, 7, 8, 9, 10, 11, 12, 19, 20]
  (strength, ticks) = each((68, 2819), (69, 2819), (70, 2820))
  expect Score.of(played(belled().scaffold(), belled_plan(osberts_strength: strength)))
    == Score { laid: 20, ticks }
}

test "the tallest scaffold can be won" {
  expect Score.of(played(tallest().scaffold(), tallest_plan())) == Score { laid: 20, ticks: 3477 }
}

const at_the_limits = `{"stands":[{"worker":"wat","step":{"right":200,"up":0}},`
  + `{"worker":"maud","step":{"right":400,"up":350}},{"worker":"hugh","step":{"right":300,"up":9}}],`
  + `"timbers":[{"x":0,"y":2000,"width":20,"height":200},{"x":1,"y":1,"width":30,"height":30},`
  + `{"x":2,"y":2,"width":40,"height":40}],"bell":{"x":2000,"y":0,"period":16}}`

test "a layout that breaks any limit can't be read" {
  expect json.try_decode<Layout>(at_the_limits) is not none
  (good, bad) = each(
    (`"right":200`, `"right":199`),
    (`"right":400`, `"right":401`),
    (`"right":300`, `"right":300.5`),
    (`"up":0`, `"up":-1`),
    (`"up":350`, `"up":351`),
    (`"wat"`, `"maud"`),
    (`"wat"`, `"hob"`),
    (`"wat"`, `"hugh"`),
    (`"hugh"`, `"agnes"`),
    (`"x":0`, `"x":-1`),
    (`"y":2000`, `"y":2001`),
    (`"x":2000`, `"x":2001`),
    (`"y":0`, `"y":-1`),
    (`"width":20`, `"width":19`),
    (`"height":200`, `"height":201`),
    (`"timbers":[`, `"timbers":[{"x":3,"y":3,"width":50,"height":50},`),
    (`"period":16`, `"period":14`),
    (`"period":16`, `"period":17`),
    (`"period":16`, `"period":32`),
  )

  expect json.try_decode<Layout>(at_the_limits.replace(good, bad)) is none
  expect json.try_decode<Layout>(`{"stands":[]}`) is none
}
