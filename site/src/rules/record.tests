import ../fixtures/layouts { belled, belled_plan }
import ./layout { Timber }

fn record_of(layout: Layout, pace: Int) -> Record {
  Record.of(Design { layout, plan: belled_plan(pace: pace) }) else panic("it didn't lay twenty")
}

test "a slower load on the same timbers in another order doesn't replace a record" {
  one = Timber { x: 0, y: 900, width: 20, height: 20 }
  other = Timber { ..one, height: 21 }
  bare = Layout { ..belled(), bell: none }
  kept = record_of(Layout { ..bare, timbers: [one, other] }, 26)
  expect not record_of(Layout { ..bare, timbers: [other, one] }, 27).replaces(kept)
  expect record_of(Layout { ..bare, timbers: [other, one] }, 25).replaces(kept)
  expect record_of(Layout { ..bare, timbers: [one, one] }, 27).replaces(kept)
  expect record_of(Layout { ..kept.design.layout, bell: belled().bell }, 26).replaces(kept)
}
