import ../fixtures/challenges { record_of }
import ../fixtures/plans { plan_of }
import ./layout { Layout }

fn porch_record(aims: [(Int, Int)]) -> Record { record_of(Layout.starting(), plan_of(aims, 18)) }

test "the mortar sets at the chosen time, or else at the record's" {
  record = porch_record([(68, 73), (67, 72)])
  expect Challenge.of(record, none)?.mortar_tick() == 1944
  expect Challenge.of(record, 39)?.mortar_tick() == 1950
  expect Challenge.of(record, 120)?.mortar_tick() == 6000
}

test "a time may be the record's very tick, but not a tick earlier" {
  (level, late) = (porch_record([(68, 77), (68, 75)]), porch_record([(68, 77), (69, 75)]))
  expect level.ticks == 1950 and earliest_seconds(level) == 39
  expect Challenge.of(level, 39) is not none and Challenge.of(level, 38) is none
  expect late.ticks == 1951 and earliest_seconds(late) == 40 and Challenge.of(late, 39) is none
}
