import ../fixtures/challenges { record_of }
import ../fixtures/layouts { belled, belled_plan }
import ./layout { Timber }

test "a slower load on the same timbers in another order doesn't replace a record" {
  one = Timber { x: 0, y: 900, width: 20, height: 20 }
  other = Timber { ..one, height: 21 }
  bare = Layout { ..belled(), bell: none }
  (faster, plan, slower) = (belled_plan(pace: 25), belled_plan(), belled_plan(pace: 27))
  kept = record_of(Layout { ..bare, timbers: [one, other] }, plan)
  expect not record_of(Layout { ..bare, timbers: [other, one] }, slower).replaces(kept)
  expect record_of(Layout { ..bare, timbers: [other, one] }, faster).replaces(kept)
  expect record_of(Layout { ..bare, timbers: [one, one] }, slower).replaces(kept)
  expect record_of(Layout { ..kept.design.layout, bell: belled().bell }, plan).replaces(kept)
}
